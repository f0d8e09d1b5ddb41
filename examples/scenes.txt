# Ann moves a scene while Bo, offline, divides it and adds its closing line.
writers Ann Bo Cy

> For Mira.
scene "Storm"
> The storm reached the island at dusk.
scene "Pier"
> Years before, they had parted on the pier.
> "Will you write?"
scene "Dawn"
> By morning the sea lay flat.

Bo goes offline
Bo writes "\"Every day,\" he lied." in scene "Pier"
Bo begins scene "The Promise" before "Will you write"

Ann moves scene "Pier" before scene "Storm"
Cy begins scene "Epilogue"
Cy moves scene "Pier" after scene "Dawn"
