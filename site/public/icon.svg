<svg xmlns="http://www.w3.org/2000/svg" viewBox="-16 -16 32 32">
  <circle r="15" fill="#1d2f7c" stroke="#d9b659" stroke-width="2"/>
  <circle r="9" fill="#fffefb" stroke="#d9b659"/>
  <circle r="3" fill="#df7f9b"/>
</svg>
