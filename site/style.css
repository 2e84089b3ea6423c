@import "stet/look";
@import "./styles/page.css";
@import "./styles/street.css";

@palette { color: #c2372b; gray: warm }
