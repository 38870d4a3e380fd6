@import "stet/look";
@import "./styles/page.css";
@import "./styles/plan.css";
@import "./styles/panel.css";
@import "./styles/blocks.css";
@import "./styles/evening.css";
@import "./styles/order.css";
@import "./styles/offers.css";
@import "./styles/narrow.css";
@import "./styles/print.css";

@palette { color: #1f6f66; gray: warm }
