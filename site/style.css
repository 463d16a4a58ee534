@import "stet/look";
@import "./styles/frame.css";
@import "./styles/questions.css";
@import "./styles/materials.css";
@import "./styles/scene.css";
@import "./styles/advice.css";
@import "./styles/comparison.css";
@import "./styles/explorer.css";
@import "./styles/sheet.css";

@palette { color: #2f6152; gray: warm }

:root {
  --font-heading: "Iowan Old Style", "Palatino Linotype", Palatino, Georgia, "Liberation Serif", serif;
  --font-size: 16px;
  --radius: 10px;
  --paper: light-dark(#f7f3ea, #191816);
  --panel: light-dark(#fffdf9, #232220);
  --rule: light-dark(#ddd5c4, #413e38);
  --ink: light-dark(#2c2822, #ece7dc);
  --water: light-dark(#1769aa, #6db7f2);
  --heat: light-dark(#bf4410, #ff9a62);
  --good: light-dark(#2b6a4a, #7fcda1);
  --bad: light-dark(#a8322a, #f59088);
}
