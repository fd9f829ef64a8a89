<svg xmlns="http://www.w3.org/2000/svg" viewBox="-16 -16 32 32" fill="#8fd0c0">
  <circle r="16" fill="#7a4528"/>
  <ellipse cy="-9.5" rx="2.6" ry="4.6" transform="rotate(0)"/>
  <ellipse cy="-9.5" rx="2.6" ry="4.6" transform="rotate(45)"/>
  <ellipse cy="-9.5" rx="2.6" ry="4.6" transform="rotate(90)"/>
  <ellipse cy="-9.5" rx="2.6" ry="4.6" transform="rotate(135)"/>
  <ellipse cy="-9.5" rx="2.6" ry="4.6" transform="rotate(180)"/>
  <ellipse cy="-9.5" rx="2.6" ry="4.6" transform="rotate(225)"/>
  <ellipse cy="-9.5" rx="2.6" ry="4.6" transform="rotate(270)"/>
  <ellipse cy="-9.5" rx="2.6" ry="4.6" transform="rotate(315)"/>
</svg>
