@import "stet/look";
@import "./styles/page.css";
@import "./styles/street.css";
@import "./styles/calls.css";
@import "./styles/counter.css";
@import "./styles/chalkboard.css";
@import "./styles/morning_note.css";
@import "./styles/closing.css";
@import "./styles/replay.css";
@import "./styles/follow.css";
@import "./styles/dialogs.css";

@palette { color: #c2372b; gray: warm }
