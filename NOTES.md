# Notes

## Open questions about the spec
None.

## Rules that must always hold
1. With the same statistics, my article gets the same score whichever shard holds it. Two editions with the same fingerprint give the same score to an article with the same words, for any query.
2. A peer's newer summary replaces its older one, and is never added to it. A late or repeated one changes nothing.
3. Paging within one edition never skips or repeats a match.
4. An edition's answers never change, whatever is edited or sent afterwards. Rules 16 and 17 apply to saved editions too, and come before this rule and rules 9, 11 and 15.
5. I get the best matches first, and nothing that I haven't been shown scores above the bound.
6. What the shard has confirmed survives a crash, and half a summary is never used.
7. Only someone who has a peer's token can speak for it. Whoever has it can, and its peers have it. Only an editor can change articles, and only a coordinator can make, drop, search or count in editions.
8. A name is found, and scores the same, whether it's followed by ™, ℠, ® or a space. In a new edition, that goes for Ⓡ, 🅪, 🅫 and 🅬 too.
9. An edition that was made while ™ and ℠ were read as letters gives the same answers as it did then, to any query without those signs.
10. A request that's stopped for lack of memory gets a reply, and after `ERR full` nothing has changed.
11. An edition that was saved while "Løken" and "Loken" were different words answers every query exactly as that release did.
12. Paging through `FIND` shows every article of the edition that satisfies my expression exactly once, best first, and no other, whatever is edited meanwhile. `COUNT` says how many that is.
13. With the same fingerprint, an article with the same words matches an expression and scores the same, whichever shard holds it.
14. Single words joined by `OR` get exactly the matches and scores that `SEARCH` gives those words.
15. An article is found, counted and scored the same, whether it or my query has a Greek letter other than μ, or its English name. That holds in a new edition, once the articles that were saved with such letters have been sent again. An edition that was saved while "α" and "alpha" were different words keeps its answers, by rule 4.
16. In every edition, `FIND` and `COUNT` refuse an expression that has `?`, `$`, `#` or `＊`, or an unquoted term that has `[`, `]` or `:`, begins with `-`, or ends with `.` or `/`.
17. U+200C, U+200D, U+2060 and U+FEFF never change what an expression means, or whether it's refused, except in an edition from the first two releases.
18. A shard that's full of ordinary abstracts, with no edition kept, can publish and take new ones after I delete up to a quarter of them. It needs no restart, whether or not it was restarted before or searched meanwhile. Filled again, it still publishes.
19. Sending an article again unchanged is never refused just because the shard is full of articles.

## Other rules that a user would notice
- Peers are trusted, and a shard has one token, which it shows to them all. One that sends the highest number in another's name keeps that shard's real summaries out, until every edition with it is dropped and it's forgotten.
- A coordinator decides when statistics are exchanged. It asks each shard to publish a summary, and then names the summaries that make up an edition. An edit is searchable only in an edition that's made after that.
- An edition fixes the articles as well as the statistics. So a retracted article is still found in older editions, until they're dropped.
- An edition lasts until a coordinator drops it. None expires.
- The score is BM25, with no stemming and no stop words.
- A word is a run of letters and digits, without its case or accents, so "IL-6" is "il" and "6", and "Sjögren" is "sjogren". A query's repeated word counts once.
- Once case and accents are gone, ø is o, ł is l, đ and ð are d, ħ is h, ı is i, ß is ss, æ is ae, œ is oe, and þ is th.
- Then too, α is alpha, β beta, γ gamma, δ delta, ε epsilon, ζ zeta, η eta, θ theta, ι iota, κ kappa, λ lambda, ν nu, ξ xi, ο omicron, π pi, ρ rho, σ and ς sigma, τ tau, υ upsilon, φ phi, χ chi, ψ psi, and ω omega, within the same word. That goes for signs that are read as those letters, such as ϰ, 𝛂 and the ohm sign. μ stays as it is.
- Only a word's first 200 bytes count, once its letters have been respelled in those ways.
- U+200C, U+200D, U+2060 and U+FEFF are skipped, as if they weren't there. In an edition from the first two releases they're punctuation, so there `<U+FEFF>-mice` doesn't begin with `-`, and finds mice.
- A superscript digit or a fraction sign (¼, ½, ¾, U+2150 to U+215F, U+2189) straight after one of 0 to 9 begins a new word, so "10¹²" is "10" and "12", and "2½" is "2", "1" and "2".
- In an abstract or a query, ™, ℠, ®, Ⓡ, 🅪, 🅫 and 🅬 each end the word before them, are no part of any word, and add nothing to an article's length. Other signs that stand for letters or digits are read as those, so "Ca²⁺" is "ca2" and "5㎎" is "5mg".
- A position from the first release gets `ERR wrong_position` if its query has ™ or ℠, and so has other words now.
- A PUT that leaves an article's words as they were, or a DELETE of no article, makes no new revision. Only the words are kept, so an abstract can't be read back.
- An article's number is from 1 to 2^53 - 1. Keeping it on just one shard is the editor's job. If two have it, it's counted twice, and both return it.
- A summary is refused if a word isn't in the form above (where it may still have letters such as ø, ß and α), or if no articles could have its counts. One that reuses its number with other counts gets `ERR conflict`.
- A summary may have 10^10 articles, 10^14 words and 32 MiB of lines, which is about two million different words. That goes for this shard's own too. PUT doesn't check it, so with more, PUBLISH gets `ERR too_long` until enough articles are deleted.
- A page has 1 to 1,000 matches. There may be 100 editions, each of up to 256 shards. A name is 1 to 64 ASCII letters, digits, `-`, `_` or `.`.
- All coordinators share the editions, and any may drop one.
- A position works only in the request that gave it, and an edition with the same fingerprint. SEARCH needs the same words, in any order. FIND needs the same terms, operators and parentheses, in the same order, even parentheses that change nothing, as in `(a) OR b`.
- Only an article's words are kept, so a phrase matches across punctuation, even the end of a sentence.
- Between quotes, parentheses are punctuation, and a part with no words and no `*` is skipped, so `"IL - (6)"` is `IL-6`. Punctuation may come before a `*`, so `IL-*` is `il*`.
- An expression of nothing but white space such as U+00A0, which doesn't separate a line's fields, gets `ERR bad_query`.
- A shard checks every 30 s that each peer has its newest summary, and sends it again if not.
- A data folder keeps the name that it was first started with. If a shard loses its data or goes back to a backup, its peers refuse its reused numbers until they're told to FORGET it.
- A PUT that would change anything gets `ERR full` once 45% of the memory limit (`STET_MEMORY`) is in use. A deleted or replaced article is removed after the next PUBLISH, once no edition has it. Until the shard restarts, another may then take its place, unless 60% less 5 MiB is in use. For a third as many as were removed, that's the whole 60%.
- From 45%, a PUT and the removal of old articles wait for any search or PUBLISH that began more than a few changes earlier. That's about a dozen ordinary abstracts for each 256M of the limit. So a full shard that's searched without a pause is slow to refill.
- Nothing limits what takes the rest of the memory. Editions and peers' summaries can, and then deleting may make no room. So can the program's own code, if the limit is under 64M. If the articles' words are evenly spread over the index, deleting only some may make no room.
- From three quarters of the limit, whatever adds data gets `ERR full`, even PUBLISH. A PUBLISH, SEARCH, FIND or COUNT that doesn't fit gets it at any level, and a PUBLISH needs room for several copies of its summary. Any other request that's stopped for memory gets `ERR full` if nothing changed, or `ERR down` if something may have.
- A connection is closed after five idle minutes, or if a request takes over two minutes to arrive.
