# Three writers make random edits, and one of them is offline for a while. Try it with a few seeds.
writers Ann Bo Cy

> The storm reached the island at dusk.
> Mira climbed the lighthouse stairs.
> "You came back," said Tom.
> Years before, they had parted on the pier.

improvise 6
Cy goes offline
improvise 10
show
