@import "stet/look";
@import "./styles/page.css";
@import "./styles/plan.css";
@import "./styles/panel.css";

@palette { color: #1f6f66; gray: warm }
