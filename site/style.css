@import "stet/look";
@import "./styles/page.css";
@import "./styles/plan.css";

@palette { color: #1f6f66; gray: warm }
