# The writers come first, and then the paragraphs that they all start with.
writers Ann Bo
> The storm came at dusk.
> "Run," she said.
> The lamp went out.

Bo goes offline
Ann moves "Run" before "storm"
Bo replaces "said" with "whispered"
Bo moves "Run" after "lamp"
