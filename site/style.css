@import "stet/look";
@import "./styles/layout.css";
@import "./styles/window.css";
@import "./styles/room.css";
@import "./styles/controls.css";
@import "./styles/dialogs.css";
@import "./styles/compact.css";
@import "./styles/narrow.css";
@import "./styles/portrait.css";

@palette { color: #e0a93b; gray: cool }

:root {
  --font-heading: "Iowan Old Style", "Palatino Linotype", Palatino, Georgia, "Liberation Serif", serif;
  --radius: 10px;
  --night: #101018;
  --lead: #14131a;
  --unglazed: #4a5266;
  --candle: #ffe2a3;
  --alarm: #ff8a7a;
}
