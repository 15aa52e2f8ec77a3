<svg xmlns='http://www.w3.org/2000/svg' width='1200' height='746' viewBox='0 0 1200 746' font-family='Helvetica, Arial, sans-serif'>
<title>How the game swung. Comets 14, Foxes 13. Comets: chance of winning after every play.</title>
<rect x='0' y='0' width='1200' height='746' fill='#fffdf8'/>
<text x='36' y='54' font-size='32' font-weight='700' text-anchor='start' fill='#1f2933'>Comets 14, Foxes 13</text>
<text x='36' y='82' font-size='16' font-weight='400' text-anchor='start' fill='#616b76'>Comets: chance of winning after every play  ·  Game 3, walk-off in the 6th</text>
<rect x='150' y='250' width='160.2' height='452' fill='#f1ede2'/>
<text x='230.1' y='643' font-size='14' font-weight='700' text-anchor='middle' fill='#1f2933'>1st</text>
<text x='184.3' y='668' font-size='14' font-weight='700' text-anchor='middle' fill='#1f2933'>2</text>
<text x='264.5' y='691' font-size='14' font-weight='700' text-anchor='middle' fill='#1f2933'>5</text>
<text x='373.2' y='643' font-size='14' font-weight='700' text-anchor='middle' fill='#1f2933'>2nd</text>
<text x='338.9' y='668' font-size='14' font-weight='400' text-anchor='middle' fill='#616b76'>0</text>
<text x='401.8' y='691' font-size='14' font-weight='400' text-anchor='middle' fill='#616b76'>0</text>
<rect x='436.1' y='250' width='114.5' height='452' fill='#f1ede2'/>
<text x='493.4' y='643' font-size='14' font-weight='700' text-anchor='middle' fill='#1f2933'>3rd</text>
<text x='453.3' y='668' font-size='14' font-weight='400' text-anchor='middle' fill='#616b76'>0</text>
<text x='510.5' y='691' font-size='14' font-weight='700' text-anchor='middle' fill='#1f2933'>2</text>
<text x='653.6' y='643' font-size='14' font-weight='700' text-anchor='middle' fill='#1f2933'>4th</text>
<text x='607.8' y='668' font-size='14' font-weight='700' text-anchor='middle' fill='#1f2933'>4</text>
<text x='710.8' y='691' font-size='14' font-weight='700' text-anchor='middle' fill='#1f2933'>5</text>
<rect x='756.6' y='250' width='194.6' height='452' fill='#f1ede2'/>
<text x='853.9' y='643' font-size='14' font-weight='700' text-anchor='middle' fill='#1f2933'>5th</text>
<text x='813.9' y='668' font-size='14' font-weight='700' text-anchor='middle' fill='#1f2933'>5</text>
<text x='911.1' y='691' font-size='14' font-weight='700' text-anchor='middle' fill='#1f2933'>1</text>
<text x='1025.6' y='643' font-size='14' font-weight='700' text-anchor='middle' fill='#1f2933'>6th</text>
<text x='997' y='668' font-size='14' font-weight='700' text-anchor='middle' fill='#1f2933'>2</text>
<text x='1071.4' y='691' font-size='14' font-weight='700' text-anchor='middle' fill='#1f2933'>1</text>
<text x='1136' y='643' font-size='14' font-weight='700' text-anchor='middle' fill='#1f2933'>Final</text>
<text x='138' y='668' font-size='14' font-weight='700' text-anchor='end' fill='#c2571a'>Foxes</text>
<text x='1136' y='668' font-size='14' font-weight='700' text-anchor='middle' fill='#c2571a'>13</text>
<text x='138' y='691' font-size='14' font-weight='700' text-anchor='end' fill='#0b7a75'>Comets</text>
<text x='1136' y='691' font-size='14' font-weight='700' text-anchor='middle' fill='#0b7a75'>14</text>
<rect x='150' y='609.5' width='950' height='1' fill='#d8d2c2'/>
<text x='138' y='615' font-size='14' font-weight='400' text-anchor='end' fill='#616b76'>0%</text>
<rect x='150' y='519.5' width='950' height='1' fill='#d8d2c2'/>
<text x='138' y='525' font-size='14' font-weight='400' text-anchor='end' fill='#616b76'>25%</text>
<rect x='150' y='429.5' width='950' height='1' fill='#616b76'/>
<text x='138' y='435' font-size='14' font-weight='400' text-anchor='end' fill='#616b76'>50%</text>
<rect x='150' y='339.5' width='950' height='1' fill='#d8d2c2'/>
<text x='138' y='345' font-size='14' font-weight='400' text-anchor='end' fill='#616b76'>75%</text>
<rect x='150' y='249.5' width='950' height='1' fill='#d8d2c2'/>
<text x='138' y='255' font-size='14' font-weight='400' text-anchor='end' fill='#616b76'>100%</text>
<path d='M150 430H155.7V430H167.2V430H178.6V430H190.1V430H201.5V430H213V430H224.4V426.2H235.8V409H247.3V393.3H258.7V372.3H270.2V356.4H281.6V364.3H293.1V355.2H304.5V350.7H316V335H327.4V324.6H338.9V330.9H350.3V330H361.7V319.5H373.2V306.4H384.6V320.3H396.1V310.3H407.5V307.1H419V326.2H430.4V342.3H441.9V325.1H453.3V313.8H464.8V308.4H476.2V295.8H487.7V296.4H499.1V286.9H510.5V292.5H522V297.6H533.4V286.6H544.9V288.7H556.3V277.1H567.8V286.7H579.2V298.3H590.7V317.1H602.1V333.3H613.6V353.3H625V373.9H636.4V358.9H647.9V365.5H659.3V342.5H670.8V322.7H682.2V308.5H693.7V287.9H705.1V275.9H716.6V270.4H728V271H739.5V266.4H750.9V264.4H762.3V269.4H773.8V259.5H785.2V256.6H796.7V258.1H808.1V260.5H819.6V265.7H831V272.7H842.5V283.6H853.9V290.6H865.4V308.4H876.8V320.2H888.3V309H899.7V308.1H911.1V299.8H922.6V295.3H934V300.9H945.5V304.1H956.9V316.6H968.4V280.6H979.8V309.8H991.3V349H1002.7V412.1H1014.2V345.5H1025.6V408.1H1037V341.1H1048.5V298.3H1059.9V339H1071.4V328.6H1082.8V283H1094.3V250H1100V430H150Z' fill='#0b7a75' fill-opacity='0.18'/>
<path d='M150 430H155.7V449.3H167.2V464.6H178.6V472.6H190.1V460.7H201.5V455.7H213V450.9H224.4V430H235.8V430H247.3V430H258.7V430H270.2V430H281.6V430H293.1V430H304.5V430H316V430H327.4V430H338.9V430H350.3V430H361.7V430H373.2V430H384.6V430H396.1V430H407.5V430H419V430H430.4V430H441.9V430H453.3V430H464.8V430H476.2V430H487.7V430H499.1V430H510.5V430H522V430H533.4V430H544.9V430H556.3V430H567.8V430H579.2V430H590.7V430H602.1V430H613.6V430H625V430H636.4V430H647.9V430H659.3V430H670.8V430H682.2V430H693.7V430H705.1V430H716.6V430H728V430H739.5V430H750.9V430H762.3V430H773.8V430H785.2V430H796.7V430H808.1V430H819.6V430H831V430H842.5V430H853.9V430H865.4V430H876.8V430H888.3V430H899.7V430H911.1V430H922.6V430H934V430H945.5V430H956.9V430H968.4V430H979.8V430H991.3V430H1002.7V430H1014.2V430H1025.6V430H1037V430H1048.5V430H1059.9V430H1071.4V430H1082.8V430H1094.3V430H1100V430H150Z' fill='#c2571a' fill-opacity='0.18'/>
<path id='line' d='M150 430H155.7V449.3H167.2V464.6H178.6V472.6H190.1V460.7H201.5V455.7H213V450.9H224.4V426.2H235.8V409H247.3V393.3H258.7V372.3H270.2V356.4H281.6V364.3H293.1V355.2H304.5V350.7H316V335H327.4V324.6H338.9V330.9H350.3V330H361.7V319.5H373.2V306.4H384.6V320.3H396.1V310.3H407.5V307.1H419V326.2H430.4V342.3H441.9V325.1H453.3V313.8H464.8V308.4H476.2V295.8H487.7V296.4H499.1V286.9H510.5V292.5H522V297.6H533.4V286.6H544.9V288.7H556.3V277.1H567.8V286.7H579.2V298.3H590.7V317.1H602.1V333.3H613.6V353.3H625V373.9H636.4V358.9H647.9V365.5H659.3V342.5H670.8V322.7H682.2V308.5H693.7V287.9H705.1V275.9H716.6V270.4H728V271H739.5V266.4H750.9V264.4H762.3V269.4H773.8V259.5H785.2V256.6H796.7V258.1H808.1V260.5H819.6V265.7H831V272.7H842.5V283.6H853.9V290.6H865.4V308.4H876.8V320.2H888.3V309H899.7V308.1H911.1V299.8H922.6V295.3H934V300.9H945.5V304.1H956.9V316.6H968.4V280.6H979.8V309.8H991.3V349H1002.7V412.1H1014.2V345.5H1025.6V408.1H1037V341.1H1048.5V298.3H1059.9V339H1071.4V328.6H1082.8V283H1094.3V250H1100' fill='none' stroke='#1f2933' stroke-width='2' stroke-linejoin='round'/>
<circle cx='1100' cy='250' r='6' fill='#0b7a75'/>
<text x='1116' y='256' font-size='18' font-weight='700' text-anchor='start' fill='#0b7a75'>Win</text>
<path d='M228 198V233H1002.7V349' fill='none' stroke='#c2571a' stroke-opacity='0.7'/>
<path class='swing' d='M1002.7 349V412.1' stroke='#c2571a' stroke-width='5' stroke-linecap='round'/>
<rect x='36' y='104' width='216' height='94' rx='6' fill='white' stroke='#c2571a'/>
<text x='48' y='129' font-size='16' font-weight='700' text-anchor='start' fill='#c2571a'>72% → 55%</text>
<text x='240' y='128' font-size='12' font-weight='400' text-anchor='end' fill='#616b76'>3rd biggest</text>
<text x='48' y='147' font-size='12' font-weight='400' text-anchor='start' fill='#616b76'>Top of the 6th, up 13–11</text>
<text x='48' y='168' font-size='14' font-weight='400' text-anchor='start' fill='#1f2933'>Ravi draws a walk.</text>
<text x='48' y='186' font-size='14' font-weight='400' text-anchor='start' fill='#1f2933'>Bases loaded, one out.</text>
<path d='M456 198V226H1014.2V345.5' fill='none' stroke='#0b7a75' stroke-opacity='0.7'/>
<path class='swing' d='M1014.2 412.1V345.5' stroke='#0b7a75' stroke-width='5' stroke-linecap='round'/>
<rect x='264' y='104' width='216' height='94' rx='6' fill='white' stroke='#0b7a75'/>
<text x='276' y='129' font-size='16' font-weight='700' text-anchor='start' fill='#0b7a75'>55% → 73%</text>
<text x='468' y='128' font-size='12' font-weight='400' text-anchor='end' fill='#616b76'>2nd biggest</text>
<text x='276' y='147' font-size='12' font-weight='400' text-anchor='start' fill='#616b76'>Top of the 6th, up 13–12</text>
<text x='276' y='168' font-size='14' font-weight='400' text-anchor='start' fill='#1f2933'>Yara gets the out.</text>
<text x='276' y='186' font-size='14' font-weight='400' text-anchor='start' fill='#1f2933'>A run scores.</text>
<path d='M684 198V219H1025.6V345.5' fill='none' stroke='#c2571a' stroke-opacity='0.7'/>
<path class='swing' d='M1025.6 345.5V408.1' stroke='#c2571a' stroke-width='5' stroke-linecap='round'/>
<rect x='492' y='104' width='216' height='94' rx='6' fill='white' stroke='#c2571a'/>
<text x='504' y='129' font-size='16' font-weight='700' text-anchor='start' fill='#c2571a'>73% → 56%</text>
<text x='696' y='128' font-size='12' font-weight='400' text-anchor='end' fill='#616b76'>4th biggest</text>
<text x='504' y='147' font-size='12' font-weight='400' text-anchor='start' fill='#616b76'>Top of the 6th, tied 13–13</text>
<text x='504' y='168' font-size='14' font-weight='400' text-anchor='start' fill='#1f2933'>Zoe singles.</text>
<text x='504' y='186' font-size='14' font-weight='400' text-anchor='start' fill='#1f2933'>A run scores.</text>
<path d='M912 198V212H1037V341.1' fill='none' stroke='#0b7a75' stroke-opacity='0.7'/>
<path class='swing' d='M1037 408.1V341.1' stroke='#0b7a75' stroke-width='5' stroke-linecap='round'/>
<rect x='720' y='104' width='216' height='94' rx='6' fill='white' stroke='#0b7a75'/>
<text x='732' y='129' font-size='16' font-weight='700' text-anchor='start' fill='#0b7a75'>56% → 75%</text>
<text x='924' y='128' font-size='12' font-weight='400' text-anchor='end' fill='#616b76'>biggest</text>
<text x='732' y='147' font-size='12' font-weight='400' text-anchor='start' fill='#616b76'>Top of the 6th, tied 13–13</text>
<text x='732' y='168' font-size='14' font-weight='400' text-anchor='start' fill='#1f2933'>Yara gets the out.</text>
<text x='732' y='186' font-size='14' font-weight='400' text-anchor='start' fill='#1f2933'>That&#39;s three outs.</text>
<path d='M1082.8 198V233H1082.8V283' fill='none' stroke='#0b7a75' stroke-opacity='0.7'/>
<path class='swing' d='M1082.8 328.6V283' stroke='#0b7a75' stroke-width='5' stroke-linecap='round'/>
<rect x='948' y='104' width='216' height='94' rx='6' fill='white' stroke='#0b7a75'/>
<text x='960' y='129' font-size='16' font-weight='700' text-anchor='start' fill='#0b7a75'>78% → 91%</text>
<text x='1152' y='128' font-size='12' font-weight='400' text-anchor='end' fill='#616b76'>5th biggest</text>
<text x='960' y='147' font-size='12' font-weight='400' text-anchor='start' fill='#616b76'>Bottom of the 6th, tied 13–13</text>
<text x='960' y='168' font-size='14' font-weight='400' text-anchor='start' fill='#1f2933'>Owen steals a base.</text>
<text x='960' y='186' font-size='14' font-weight='400' text-anchor='start' fill='#1f2933'>Runner on third, one out.</text>
<text x='36' y='730' font-size='12' font-weight='400' text-anchor='start' fill='#616b76'>Worked out from this league&#39;s rules and 813 plays in 12 games. A tie counts as half a win.</text>
</svg>
