<svg xmlns="http://www.w3.org/2000/svg" viewBox="0 0 420 420">
  <path stroke="#b6ccff" stroke-linecap="round" d="M3 52v39M21 79v18M34 205v33M60 30v23M71 184v24M91 54v24M100 13v36M123 139v22M132 148v36M156 190v18M172 172v37M183 127v21M197 143v18M222 280v25M227 149v34M251 159v40M265 211v29M282 220v30M293 156v24M317 22v18M324 320v24M346 331v31M364 74v37M374 211v22M396 225v24M407 223v39"/>
</svg>
