<svg xmlns="http://www.w3.org/2000/svg" viewBox="-41 -66 92 92" stroke="#22384a" stroke-width="3" stroke-linejoin="round">
  <path d="M31-39Q40-36 47-39Q47-27 31-28Z" fill="#f4791f"/>
  <path d="M-37-24Q-27-13-10-17Q0-18 4-21A18 18 0 1 1 29-21Q39-13 35-1Q31 12 2 12Q-33 13-37-24Z" fill="#ffd23e"/>
  <circle cx="23" cy="-39" r="2" fill="#22384a"/>
</svg>
