@import "stet/look";

@palette { color: #1f6f5c; gray: warm }

:root {
  --gutter: clamp(0.75rem, 2vw, 1.75rem);
  --hot: #e8833a;
  --cold: #4aa8e0;
  --allergen: #d61f3c;
  --late: #f5b301;
  --advice: #7b5bd6;
}
