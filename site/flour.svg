<svg xmlns="http://www.w3.org/2000/svg" viewBox="0 0 900 700">
  <radialGradient id="dust">
    <stop stop-color="#fff" stop-opacity=".13"/>
    <stop offset="1" stop-color="#fff" stop-opacity="0"/>
  </radialGradient>
  <ellipse cx="190" cy="380" rx="220" ry="120" fill="url(#dust)"/>
  <ellipse cx="660" cy="170" rx="230" ry="110" fill="url(#dust)"/>
  <ellipse cx="740" cy="470" rx="150" ry="80" fill="url(#dust)"/>
  <ellipse cx="130" cy="100" rx="130" ry="70" fill="url(#dust)"/>
  <g stroke="#fff" stroke-linecap="round" opacity=".25">
    <path stroke-width="1.5" d="M193 399h0M156 394h0M258 396h0M305 345h0M195 352h0M133 373h0M206 397h0M227 469h0M253 316h0M205 355h0M152 432h0M174 302h0M213 368h0M104 343h0M144 379h0M159 383h0M325 348h0M131 370h0M270 352h0M295 328h0M114 378h0M127 355h0M223 409h0M198 369h0M289 396h0M173 429h0"/>
    <path stroke-width="3" d="M124 387h0M238 380h0M148 394h0M150 356h0M115 432h0M150 426h0M218 370h0M239 391h0"/>
    <path stroke-width="1.5" d="M670 120h0M665 203h0M697 207h0M774 185h0M811 115h0M642 77h0M723 173h0M789 157h0M505 217h0M557 124h0M647 193h0M621 177h0M516 233h0M655 174h0M705 176h0M675 136h0M651 186h0M740 166h0M667 182h0M704 178h0M641 151h0M746 181h0M662 298h0M728 201h0M672 133h0M747 167h0"/>
    <path stroke-width="3" d="M664 208h0M738 179h0M661 247h0M704 132h0M718 176h0M663 195h0M678 244h0M676 179h0"/>
    <path stroke-width="1.5" d="M798 455h0M791 468h0M799 447h0M761 427h0M718 470h0M765 523h0M832 434h0M702 503h0M762 434h0M764 440h0M697 436h0M727 530h0M759 467h0M866 458h0M733 463h0M761 462h0M813 462h0M768 476h0M697 444h0M737 409h0M741 472h0M747 468h0M758 461h0M772 427h0M786 447h0M764 458h0"/>
    <path stroke-width="3" d="M719 449h0M807 441h0M680 476h0M753 471h0M692 453h0M785 443h0M771 489h0M747 438h0"/>
    <path stroke-width="1.5" d="M212 103h0M139 91h0M89 94h0M139 80h0M135 127h0M149 98h0M175 121h0M169 82h0M52 119h0M133 91h0M151 90h0M103 142h0M61 120h0M174 141h0M141 112h0M91 101h0M39 87h0M129 98h0M109 127h0M62 103h0M113 101h0M132 145h0M84 131h0M191 97h0M104 71h0M93 148h0"/>
    <path stroke-width="3" d="M37 111h0M100 144h0M144 69h0M108 105h0M135 78h0M118 89h0M151 106h0M140 86h0"/>
  </g>
</svg>
