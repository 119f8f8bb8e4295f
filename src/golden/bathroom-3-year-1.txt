                       ANNALS OF THE SHOWER CURTAIN

              Written by itself, with notes by another hand
                              Bathroom no. 3


The First Year, called the Year of the First Tower
--------------------------------------------------

In the first spring we found that there was a second pair in the country,
thickly furred, whom we call the Furred Legs. They and the Elder Legs took
the Rain by turns, and were never seen together. We conclude that there
had been a war.

Later that spring the Left Leg drew us to itself for the first time, on
the third day of our hanging, and held us for eight drips, and kicked. We
had done nothing to invite it. From this we date all our foreign
relations.[1]

    [1] March 3. The window was open 11 cm, in a wind of 29 km/h.

Before that spring was out we became aware that we had subjects. They had
settled in the folds of our Hem, where it is always damp, and asked for
nothing but to be let alone. They were the Orange, a bright and
improvident people. We took them under our protection.[2]

    [2] Rhodotorula.

In the first summer the Elder Legs began to keep to the far side of the
Basin, pressed against the wall, at some cost to their comfort. This is
the Reverent Distance. It is the first thing that a people learns when it
begins to be civilized. Of the one hundred Rains before this, thirty-two
had brought an embrace; of as many after, twenty-five. They meant it
kindly, and we have not told them.[3]

    [3] A step of 4.5 cm, which is all that the tub allows. In its first
        300 showers there was contact in 83. Without it, there would have
        been in 108.

In the same summer the Elder Legs vanished for eleven days. They came back
brown, and left sand in the Basin. It is clear that they had been to some
other and larger Basin, very badly kept, and with no curtain; and having
seen it, they chose us. They have since repeated the comparison five
times.[4]

    [4] The sea.

In the first autumn there was a great embrace of fifty-four drips. The
Left Leg shouted, and the Right Leg stood by as witness. The Right Leg
attempted to come between us. We put this down to jealousy.[5]

    [5] The window was open 14 cm. It was 5 °C outside.

In the first winter the Rain fell scalding, and the Furred Right turned
red, and in that condition approached us. We take the color to have been
modesty. The embrace was of six drips, and we behaved throughout with
delicacy.[6]

    [6] Someone opened the door to ask Mr. Delgado a question.

Later that winter the Furred Legs brought us tribute. It was a tower,
violet in color and sweet within, which came down from above the Knee and
was set upon our very Hem. There could be no doubt for whom it was meant.
Of the one hundred Rains before this, thirty-six had brought an embrace;
of as many after, twenty-one. Such is the loneliness of rank.[7]

    [7] Shampoo, 400 ml, used as a weight. In its first 300 showers there
        was contact in 45. Without it, there would have been in 71.

On the next day the Right Leg desired us so strongly that we overthrew the
tower in going to it. The tower fell the whole length of the Basin, with a
great noise. We regret the tower, but we would do the same again.[8]

    [8] Mr. Fontaine had opened the window to let the steam out.

Before that winter was out the Furred Legs stepped over the Rim in the
usual way, and did not return. They had sought us two hundred and
twenty-six times, and took no leave. The Elder Legs were thus left masters
of the Basin, and did not exult.[9]

    [9] Mr. Delgado had found somewhere nearer to work.

In that year there were six hundred and fifty Rains, five hundred and five
embraces and fifteen shouts.
