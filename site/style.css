@import "stet/look";
@import "./styles/frame.css";
@import "./styles/tools.css";
@import "./styles/landscape.css";
@import "./styles/map.css";
@import "./styles/panels.css";
@import "./styles/section.css";
@import "./styles/report.css";
@import "./styles/dialogs.css";

/* This one overrides the others in a narrow window, so it comes last. */
@import "./styles/narrow.css";

@palette { color: #1f4e8c; gray: warm }

:root {
  --font-heading: "Iowan Old Style", "Palatino Linotype", Palatino, Georgia, serif;
  --font-size: 14px;
  --paper: #f5eedd;
  --sheet: #fffcf3;
  --rule: #ddd1b4;
  --ink: #1b2c44;
  --faint-ink: #5c6470;
  --delft: #1f4e8c;
  --water: #5db0d7;
  --deep-water: #2f7fae;
  --gold: #e8b23a;
  --amber: #a85a00;
  --red: #b93425;
  --green: #35702f;
}
