# Ann rearranges the scenes while Bo polishes their dialogue on a train.
writers Ann Bo Cy

> The storm reached the island at dusk.
> Mira climbed the lighthouse stairs.
> "You came back," said Tom.
> Years before, they had parted on the pier.

Bo goes offline
Bo replaces "said" with "whispered"
Bo types ", two at a time" after "stairs"
Bo moves "You came back" after "Years before"

Ann moves "Mira climbed" through "You came back" before "The storm"
Cy types " Neither had waved." after "pier."
Cy crashes
