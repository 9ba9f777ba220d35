<svg xmlns="http://www.w3.org/2000/svg" viewBox="0 0 1000 1000">
  <linearGradient id="sky" x2="0" y2="1">
    <stop stop-color="#0b1030"/>
    <stop offset=".55" stop-color="#252f73"/>
    <stop offset=".85" stop-color="#8a6a9c"/>
  </linearGradient>
  <rect width="1000" height="1000" fill="url(#sky)"/>
  <g fill="#fff">
    <circle cx="246" cy="315" r="0.8" opacity="0.8"/>
    <circle cx="410" cy="495" r="1" opacity="0.35"/>
    <circle cx="73" cy="25" r="1.3" opacity="0.8"/>
    <circle cx="944" cy="301" r="0.8" opacity="0.35"/>
    <circle cx="537" cy="554" r="1" opacity="0.5"/>
    <circle cx="803" cy="181" r="0.8" opacity="0.5"/>
    <circle cx="224" cy="31" r="1" opacity="0.5"/>
    <circle cx="203" cy="173" r="1" opacity="0.5"/>
    <circle cx="647" cy="386" r="0.8" opacity="0.8"/>
    <circle cx="350" cy="692" r="1.3" opacity="0.8"/>
    <circle cx="259" cy="187" r="1" opacity="0.5"/>
    <circle cx="291" cy="96" r="1.8" opacity="0.5"/>
    <circle cx="12" cy="303" r="1.8" opacity="0.8"/>
    <circle cx="908" cy="324" r="1.8" opacity="0.35"/>
    <circle cx="428" cy="438" r="1.8" opacity="0.5"/>
    <circle cx="446" cy="467" r="1" opacity="0.35"/>
    <circle cx="317" cy="270" r="0.8" opacity="0.35"/>
    <circle cx="52" cy="478" r="1" opacity="0.8"/>
    <circle cx="552" cy="668" r="1.3" opacity="0.8"/>
    <circle cx="356" cy="153" r="1" opacity="0.35"/>
    <circle cx="427" cy="212" r="1.3" opacity="0.5"/>
    <circle cx="193" cy="369" r="1.3" opacity="0.8"/>
    <circle cx="607" cy="333" r="1.8" opacity="0.35"/>
    <circle cx="931" cy="336" r="0.8" opacity="0.35"/>
    <circle cx="730" cy="239" r="1" opacity="0.8"/>
    <circle cx="635" cy="248" r="0.8" opacity="0.5"/>
    <circle cx="962" cy="186" r="1" opacity="0.5"/>
    <circle cx="31" cy="48" r="1" opacity="0.8"/>
    <circle cx="89" cy="297" r="1" opacity="0.35"/>
    <circle cx="335" cy="300" r="1" opacity="0.35"/>
    <circle cx="798" cy="672" r="1.3" opacity="0.8"/>
    <circle cx="701" cy="84" r="1" opacity="0.8"/>
    <circle cx="201" cy="459" r="1" opacity="0.35"/>
    <circle cx="261" cy="395" r="1.8" opacity="0.35"/>
    <circle cx="344" cy="591" r="0.8" opacity="0.5"/>
    <circle cx="50" cy="470" r="1" opacity="0.5"/>
    <circle cx="807" cy="376" r="1" opacity="0.8"/>
    <circle cx="104" cy="454" r="1" opacity="0.5"/>
    <circle cx="943" cy="217" r="0.8" opacity="0.35"/>
    <circle cx="68" cy="61" r="1" opacity="0.8"/>
    <circle cx="698" cy="158" r="1.8" opacity="0.35"/>
    <circle cx="564" cy="507" r="1.8" opacity="0.35"/>
    <circle cx="334" cy="41" r="0.8" opacity="0.8"/>
    <circle cx="304" cy="424" r="1" opacity="0.5"/>
    <circle cx="211" cy="252" r="1.3" opacity="0.5"/>
    <circle cx="508" cy="42" r="1" opacity="0.5"/>
    <circle cx="459" cy="259" r="1.3" opacity="0.35"/>
    <circle cx="515" cy="197" r="0.8" opacity="0.35"/>
  </g>
  <path d="M0 760 90 690l60 45 110-115 80 90 60-35 120 110 300-95 70-60 110 100v270H0z" fill="#3b427f"/>
  <path d="M0 930 170 840l80 15 170-120 60 10 140-135h80l110 130 70 25 120 105v130H0z" fill="#141a42"/>
  <path d="M634 610v-26a26 26 0 0 1 52 0v26z" fill="#e8eafc"/>
  <path d="m664 558 9 4-3 24h-9z" fill="#141a42"/>
  <path d="M210 960 390 895l170-45-40-60 150-65-10-107" fill="none" stroke="#f5c26b" stroke-width="3" stroke-dasharray="2 10" stroke-linecap="round"/>
  <g fill="#f5c26b">
    <circle cx="210" cy="960" r="7"/>
    <circle cx="390" cy="895" r="7"/>
    <circle cx="560" cy="850" r="7"/>
    <circle cx="670" cy="725" r="7"/>
  </g>
</svg>
