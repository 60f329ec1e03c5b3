# Notes

## Open questions about the spec
- **Who decides when statistics are exchanged?** Here a coordinator does. It asks each shard to publish a summary, and then names the summaries that make up an edition. An edit is searchable only in an edition that's made after that.
- **Does an edition fix the articles as well as the statistics?** Here it does, since paging couldn't otherwise be exact. So a retracted article is still found in older editions, until they're dropped.
- **How long does an edition last?** Here, until a coordinator drops it. None expires, because that would cut off somebody's paging.
- **Which score, and what is a word?** The spec doesn't say. Here it's BM25, over runs of letters and digits, with no stemming and no stop words.

## Rules that must always hold
1. With the same statistics, my article gets the same score whichever shard holds it.
2. A peer's newer summary replaces its older one, and is never added to it. A late or repeated one changes nothing.
3. Paging within one edition never skips or repeats a match.
4. An edition's answers never change, whatever is edited or sent afterwards.
5. I get the best matches first, and nothing that I haven't been shown scores above the bound.
6. What the shard has confirmed survives a crash, and half a summary is never used.
7. Only a peer can speak for itself, only an editor can change articles, and only a coordinator can make, drop or search editions.
