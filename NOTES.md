# Notes

## Open questions about the spec
- **Which units, and how fine?** The spec only says "whole-number tests". Locations and heights are taken as metres, and kept as whole millimetres. A number with a finer digit is refused, since rounding it could merge two locations without a word.
- **Which diagonal, when four points lie on one circle?** The spec allows either, and every cell of a survey grid is such a case. The diagonal that avoids the last of the four corners, by x and then y, is chosen, so that heights never depend on the order in which points came.
- **Where does the surface end?** At the convex hull of the points, so it bridges the inside of a river's bend. There's no height beyond it.
- **How much may a kill lose?** The whole of the `add` that was running, and nothing else.

## Rules that must always hold
1. My triangles never overlap or leave gaps, and no point lies inside a triangle's surrounding circle.
2. If one triangle names another as its neighbor, that one names it back.
3. Every flip is decided by exact whole-number tests, and the flips always come to an end.
4. Surveying a location again changes its height, and adds no point.
5. After any kill, power cut or disk failure, I have the surface from before the `add` or the one from after it. If it said that it was done, I have the one from after.
6. A reported height is the height of the surface at that place, and never comes from a damaged page.
7. The memory that's needed doesn't depend on holding the model or the survey.
