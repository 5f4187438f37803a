@import "stet/look";

/* As in a newspaper graphic, everything is gray but what needs attention. */
@palette { color: #cf3517; gray: warm; buttons: ink }

:root {
  --ink: #1d1c1a;
  --pencil: #77746d;
  --flag: #cf3517;
  --font-heading: Georgia, "Times New Roman", "Liberation Serif", serif;
  --font-sans: "Helvetica Neue", Helvetica, Arial, "Liberation Sans", sans-serif;
  --font-size: 14px;
  --radius: 4px;
  --spacing: 3.5px;
}
