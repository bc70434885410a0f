@import "stet/look";
@import "./styles/colors.css";
@import "./styles/frame.css";
@import "./styles/timeline.css";
@import "./styles/lanes.css";
@import "./styles/report.css";
@import "./styles/panels.css";
@import "./styles/map.css";
@import "./styles/small-screens.css";

@palette { color: #2f6f62; gray: warm }

:root {
  --font-size: 14px;
  --font-heading: "Iowan Old Style", "Palatino Linotype", Palatino, Georgia, "Liberation Serif", serif;
}
