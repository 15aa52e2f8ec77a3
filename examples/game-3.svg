<svg xmlns='http://www.w3.org/2000/svg' width='1200' height='770' viewBox='0 0 1200 770' font-family='Helvetica, Arial, sans-serif'>
<title>How the game swung. Comets 14, Foxes 13. Comets: chance of winning after every play.</title>
<rect x='0' y='0' width='1200' height='770' fill='#fffdf8'/>
<text x='36' y='54' font-size='32' font-weight='700' text-anchor='start' fill='#1f2933'>Comets 14, Foxes 13</text>
<text x='36' y='82' font-size='16' font-weight='400' text-anchor='start' fill='#616b76'>Comets: chance of winning after every play  ·  Game 3, walk-off in the 6th</text>
<text x='36' y='106' font-size='16' font-weight='700' text-anchor='start' fill='#1f2933'>Winning play: single by Luca in the bottom of the 6th</text>
<rect x='150' y='274' width='160.2' height='452' fill='#f1ede2'/>
<text x='230.1' y='667' font-size='14' font-weight='700' text-anchor='middle' fill='#1f2933'>1st</text>
<text x='184.3' y='692' font-size='14' font-weight='700' text-anchor='middle' fill='#1f2933'>2</text>
<text x='264.5' y='715' font-size='14' font-weight='700' text-anchor='middle' fill='#1f2933'>5</text>
<text x='373.2' y='667' font-size='14' font-weight='700' text-anchor='middle' fill='#1f2933'>2nd</text>
<text x='338.9' y='692' font-size='14' font-weight='400' text-anchor='middle' fill='#616b76'>0</text>
<text x='401.8' y='715' font-size='14' font-weight='400' text-anchor='middle' fill='#616b76'>0</text>
<rect x='436.1' y='274' width='114.5' height='452' fill='#f1ede2'/>
<text x='493.4' y='667' font-size='14' font-weight='700' text-anchor='middle' fill='#1f2933'>3rd</text>
<text x='453.3' y='692' font-size='14' font-weight='400' text-anchor='middle' fill='#616b76'>0</text>
<text x='510.5' y='715' font-size='14' font-weight='700' text-anchor='middle' fill='#1f2933'>2</text>
<text x='653.6' y='667' font-size='14' font-weight='700' text-anchor='middle' fill='#1f2933'>4th</text>
<text x='607.8' y='692' font-size='14' font-weight='700' text-anchor='middle' fill='#1f2933'>4</text>
<text x='710.8' y='715' font-size='14' font-weight='700' text-anchor='middle' fill='#1f2933'>5</text>
<rect x='756.6' y='274' width='194.6' height='452' fill='#f1ede2'/>
<text x='853.9' y='667' font-size='14' font-weight='700' text-anchor='middle' fill='#1f2933'>5th</text>
<text x='813.9' y='692' font-size='14' font-weight='700' text-anchor='middle' fill='#1f2933'>5</text>
<text x='911.1' y='715' font-size='14' font-weight='700' text-anchor='middle' fill='#1f2933'>1</text>
<text x='1025.6' y='667' font-size='14' font-weight='700' text-anchor='middle' fill='#1f2933'>6th</text>
<text x='997' y='692' font-size='14' font-weight='700' text-anchor='middle' fill='#1f2933'>2</text>
<text x='1071.4' y='715' font-size='14' font-weight='700' text-anchor='middle' fill='#1f2933'>1</text>
<text x='1136' y='667' font-size='14' font-weight='700' text-anchor='middle' fill='#1f2933'>Final</text>
<text x='138' y='692' font-size='14' font-weight='700' text-anchor='end' fill='#c2571a'>Foxes</text>
<text x='1136' y='692' font-size='14' font-weight='700' text-anchor='middle' fill='#c2571a'>13</text>
<text x='138' y='715' font-size='14' font-weight='700' text-anchor='end' fill='#0b7a75'>Comets</text>
<text x='1136' y='715' font-size='14' font-weight='700' text-anchor='middle' fill='#0b7a75'>14</text>
<rect x='150' y='633.5' width='950' height='1' fill='#d8d2c2'/>
<text x='138' y='639' font-size='14' font-weight='400' text-anchor='end' fill='#616b76'>0%</text>
<rect x='150' y='543.5' width='950' height='1' fill='#d8d2c2'/>
<text x='138' y='549' font-size='14' font-weight='400' text-anchor='end' fill='#616b76'>25%</text>
<rect x='150' y='453.5' width='950' height='1' fill='#616b76'/>
<text x='138' y='459' font-size='14' font-weight='400' text-anchor='end' fill='#616b76'>50%</text>
<rect x='150' y='363.5' width='950' height='1' fill='#d8d2c2'/>
<text x='138' y='369' font-size='14' font-weight='400' text-anchor='end' fill='#616b76'>75%</text>
<rect x='150' y='273.5' width='950' height='1' fill='#d8d2c2'/>
<text x='138' y='279' font-size='14' font-weight='400' text-anchor='end' fill='#616b76'>100%</text>
<path d='M150 454H155.7V454H167.2V454H178.6V454H190.1V454H201.5V454H213V454H224.4V450.2H235.8V433H247.3V417.3H258.7V396.3H270.2V380.4H281.6V388.3H293.1V379.2H304.5V374.7H316V359H327.4V348.6H338.9V354.9H350.3V354H361.7V343.5H373.2V330.4H384.6V344.3H396.1V334.3H407.5V331.1H419V350.2H430.4V366.3H441.9V349.1H453.3V337.8H464.8V332.4H476.2V319.8H487.7V320.4H499.1V310.9H510.5V316.5H522V321.6H533.4V310.6H544.9V312.7H556.3V301.1H567.8V310.7H579.2V322.3H590.7V341.1H602.1V357.3H613.6V377.3H625V397.9H636.4V382.9H647.9V389.5H659.3V366.5H670.8V346.7H682.2V332.5H693.7V311.9H705.1V299.9H716.6V294.4H728V295H739.5V290.4H750.9V288.4H762.3V293.4H773.8V283.5H785.2V280.6H796.7V282.1H808.1V284.5H819.6V289.7H831V296.7H842.5V307.6H853.9V314.6H865.4V332.4H876.8V344.2H888.3V333H899.7V332.1H911.1V323.8H922.6V319.3H934V324.9H945.5V328.1H956.9V340.6H968.4V304.6H979.8V333.8H991.3V373H1002.7V436.1H1014.2V369.5H1025.6V432.1H1037V365.1H1048.5V322.3H1059.9V363H1071.4V352.6H1082.8V307H1094.3V274H1100V454H150Z' fill='#0b7a75' fill-opacity='0.18'/>
<path d='M150 454H155.7V473.3H167.2V488.6H178.6V496.6H190.1V484.7H201.5V479.7H213V474.9H224.4V454H235.8V454H247.3V454H258.7V454H270.2V454H281.6V454H293.1V454H304.5V454H316V454H327.4V454H338.9V454H350.3V454H361.7V454H373.2V454H384.6V454H396.1V454H407.5V454H419V454H430.4V454H441.9V454H453.3V454H464.8V454H476.2V454H487.7V454H499.1V454H510.5V454H522V454H533.4V454H544.9V454H556.3V454H567.8V454H579.2V454H590.7V454H602.1V454H613.6V454H625V454H636.4V454H647.9V454H659.3V454H670.8V454H682.2V454H693.7V454H705.1V454H716.6V454H728V454H739.5V454H750.9V454H762.3V454H773.8V454H785.2V454H796.7V454H808.1V454H819.6V454H831V454H842.5V454H853.9V454H865.4V454H876.8V454H888.3V454H899.7V454H911.1V454H922.6V454H934V454H945.5V454H956.9V454H968.4V454H979.8V454H991.3V454H1002.7V454H1014.2V454H1025.6V454H1037V454H1048.5V454H1059.9V454H1071.4V454H1082.8V454H1094.3V454H1100V454H150Z' fill='#c2571a' fill-opacity='0.18'/>
<path id='line' d='M150 454H155.7V473.3H167.2V488.6H178.6V496.6H190.1V484.7H201.5V479.7H213V474.9H224.4V450.2H235.8V433H247.3V417.3H258.7V396.3H270.2V380.4H281.6V388.3H293.1V379.2H304.5V374.7H316V359H327.4V348.6H338.9V354.9H350.3V354H361.7V343.5H373.2V330.4H384.6V344.3H396.1V334.3H407.5V331.1H419V350.2H430.4V366.3H441.9V349.1H453.3V337.8H464.8V332.4H476.2V319.8H487.7V320.4H499.1V310.9H510.5V316.5H522V321.6H533.4V310.6H544.9V312.7H556.3V301.1H567.8V310.7H579.2V322.3H590.7V341.1H602.1V357.3H613.6V377.3H625V397.9H636.4V382.9H647.9V389.5H659.3V366.5H670.8V346.7H682.2V332.5H693.7V311.9H705.1V299.9H716.6V294.4H728V295H739.5V290.4H750.9V288.4H762.3V293.4H773.8V283.5H785.2V280.6H796.7V282.1H808.1V284.5H819.6V289.7H831V296.7H842.5V307.6H853.9V314.6H865.4V332.4H876.8V344.2H888.3V333H899.7V332.1H911.1V323.8H922.6V319.3H934V324.9H945.5V328.1H956.9V340.6H968.4V304.6H979.8V333.8H991.3V373H1002.7V436.1H1014.2V369.5H1025.6V432.1H1037V365.1H1048.5V322.3H1059.9V363H1071.4V352.6H1082.8V307H1094.3V274H1100' fill='none' stroke='#1f2933' stroke-width='2' stroke-linejoin='round'/>
<circle cx='1100' cy='274' r='6' fill='#0b7a75'/>
<text x='1116' y='280' font-size='18' font-weight='700' text-anchor='start' fill='#0b7a75'>Win</text>
<path d='M228 222V257H1002.7V373' fill='none' stroke='#c2571a' stroke-opacity='0.7'/>
<path class='swing' d='M1002.7 373V436.1' stroke='#c2571a' stroke-width='5' stroke-linecap='round'/>
<rect x='36' y='128' width='216' height='94' rx='6' fill='white' stroke='#c2571a'/>
<text x='48' y='153' font-size='16' font-weight='700' text-anchor='start' fill='#c2571a'>72% → 55%</text>
<text x='240' y='152' font-size='12' font-weight='400' text-anchor='end' fill='#616b76'>3rd biggest</text>
<text x='48' y='171' font-size='12' font-weight='400' text-anchor='start' fill='#616b76'>Top of the 6th, up 13–11</text>
<text x='48' y='192' font-size='14' font-weight='400' text-anchor='start' fill='#1f2933'>Ravi draws a walk.</text>
<text x='48' y='210' font-size='14' font-weight='400' text-anchor='start' fill='#1f2933'>Bases loaded, one out.</text>
<path d='M456 222V250H1014.2V369.5' fill='none' stroke='#0b7a75' stroke-opacity='0.7'/>
<path class='swing' d='M1014.2 436.1V369.5' stroke='#0b7a75' stroke-width='5' stroke-linecap='round'/>
<rect x='264' y='128' width='216' height='94' rx='6' fill='white' stroke='#0b7a75'/>
<text x='276' y='153' font-size='16' font-weight='700' text-anchor='start' fill='#0b7a75'>55% → 73%</text>
<text x='468' y='152' font-size='12' font-weight='400' text-anchor='end' fill='#616b76'>2nd biggest</text>
<text x='276' y='171' font-size='12' font-weight='400' text-anchor='start' fill='#616b76'>Top of the 6th, up 13–12</text>
<text x='276' y='192' font-size='14' font-weight='400' text-anchor='start' fill='#1f2933'>Yara gets the out.</text>
<text x='276' y='210' font-size='14' font-weight='400' text-anchor='start' fill='#1f2933'>A run scores.</text>
<path d='M684 222V243H1025.6V369.5' fill='none' stroke='#c2571a' stroke-opacity='0.7'/>
<path class='swing' d='M1025.6 369.5V432.1' stroke='#c2571a' stroke-width='5' stroke-linecap='round'/>
<rect x='492' y='128' width='216' height='94' rx='6' fill='white' stroke='#c2571a'/>
<text x='504' y='153' font-size='16' font-weight='700' text-anchor='start' fill='#c2571a'>73% → 56%</text>
<text x='696' y='152' font-size='12' font-weight='400' text-anchor='end' fill='#616b76'>4th biggest</text>
<text x='504' y='171' font-size='12' font-weight='400' text-anchor='start' fill='#616b76'>Top of the 6th, tied 13–13</text>
<text x='504' y='192' font-size='14' font-weight='400' text-anchor='start' fill='#1f2933'>Zoe singles.</text>
<text x='504' y='210' font-size='14' font-weight='400' text-anchor='start' fill='#1f2933'>A run scores.</text>
<path d='M912 222V236H1037V365.1' fill='none' stroke='#0b7a75' stroke-opacity='0.7'/>
<path class='swing' d='M1037 432.1V365.1' stroke='#0b7a75' stroke-width='5' stroke-linecap='round'/>
<rect x='720' y='128' width='216' height='94' rx='6' fill='white' stroke='#0b7a75'/>
<text x='732' y='153' font-size='16' font-weight='700' text-anchor='start' fill='#0b7a75'>56% → 75%</text>
<text x='924' y='152' font-size='12' font-weight='400' text-anchor='end' fill='#616b76'>biggest</text>
<text x='732' y='171' font-size='12' font-weight='400' text-anchor='start' fill='#616b76'>Top of the 6th, tied 13–13</text>
<text x='732' y='192' font-size='14' font-weight='400' text-anchor='start' fill='#1f2933'>Yara gets the out.</text>
<text x='732' y='210' font-size='14' font-weight='400' text-anchor='start' fill='#1f2933'>That&#39;s three outs.</text>
<path d='M1082.8 222V257H1082.8V307' fill='none' stroke='#0b7a75' stroke-opacity='0.7'/>
<path class='swing' d='M1082.8 352.6V307' stroke='#0b7a75' stroke-width='5' stroke-linecap='round'/>
<rect x='948' y='128' width='216' height='94' rx='6' fill='white' stroke='#0b7a75'/>
<text x='960' y='153' font-size='16' font-weight='700' text-anchor='start' fill='#0b7a75'>78% → 91%</text>
<text x='1152' y='152' font-size='12' font-weight='400' text-anchor='end' fill='#616b76'>5th biggest</text>
<text x='960' y='171' font-size='12' font-weight='400' text-anchor='start' fill='#616b76'>Bottom of the 6th, tied 13–13</text>
<text x='960' y='192' font-size='14' font-weight='400' text-anchor='start' fill='#1f2933'>Owen steals a base.</text>
<text x='960' y='210' font-size='14' font-weight='400' text-anchor='start' fill='#1f2933'>Runner on third, one out.</text>
<text x='36' y='754' font-size='12' font-weight='400' text-anchor='start' fill='#616b76'>Worked out from this league&#39;s rules and 813 plays in 12 games. A tie counts as half a win.</text>
</svg>
