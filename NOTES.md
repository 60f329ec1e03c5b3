# Notes

## Open questions about the spec
None.

## Rules that must always hold
1. With the same statistics, my article is treated the same whichever shard holds it. In two editions with the same fingerprint, an article with the same words matches and scores the same, for any query or expression.
2. A peer's newer summary replaces its older one, and is never added to it. A late or repeated one changes nothing.
3. Paging within one edition, by `SEARCH` or `FIND`, shows me every match exactly once, best first, and no other article, whatever is edited meanwhile. Nothing that I haven't been shown scores above the bound, and `COUNT` says how many `FIND` shows.
4. An edition's answers never change, whatever is edited or sent afterwards, and whichever release opens it. In an edition from the first release, that leaves out queries with ™ or ℠. Rules 10 and 11 apply to saved editions too, and come before this rule.
5. What the shard has confirmed survives a crash, and half a summary is never used.
6. Only someone who has a peer's token can speak for it. Whoever has it can, and its peers have it. Only an editor can change articles, and only a coordinator can make, drop, search or count in editions.
7. Single words joined by `OR` get exactly the matches and scores that `SEARCH` gives those words.
8. A name is found, and scores the same, whether it's followed by ™, ℠, ® or a space. In a new edition, that goes for Ⓡ, 🅪, 🅫 and 🅬 too.
9. An article is found, counted and scored the same, whether it or my query has a Greek letter other than μ, or its English name. That holds in a new edition, once the articles that were saved with such letters have been sent again.
10. In every edition, `FIND` and `COUNT` refuse an expression that has `?`, `$`, `#` or `＊`, or an unquoted term that has `[`, `]` or `:`, begins with `-`, or ends with `.` or `/`.
11. U+200C, U+200D, U+2060 and U+FEFF never change what an expression means, or whether it's refused, except in an edition from the first two releases.
12. A request that's stopped for lack of memory gets a reply, and after `ERR full` nothing has changed.
13. A shard that's full of ordinary abstracts, with no edition kept, can publish and take new ones after I delete up to a quarter of them. It needs no restart, whether or not it was restarted before or searched meanwhile. Filled again, it still publishes.
14. Sending an article again unchanged is never refused just because the shard is full of articles.

## Other rules that a user would notice
### Words
- Once case and accents are gone, ø is o, ł is l, đ and ð are d, ħ is h, ı is i, ß is ss, æ is ae, œ is oe, and þ is th.
- Then too, α is alpha, β beta, γ gamma, δ delta, ε epsilon, ζ zeta, η eta, θ theta, ι iota, κ kappa, λ lambda, ν nu, ξ xi, ο omicron, π pi, ρ rho, σ and ς sigma, τ tau, υ upsilon, φ phi, χ chi, ψ psi, and ω omega, within the same word. That goes for signs that are read as those letters, such as ϰ, 𝛂 and the ohm sign.
- Only a word's first 200 bytes count, once its letters have been respelled in those ways.
- U+200C, U+200D, U+2060 and U+FEFF are dropped from an abstract or a query, as if they weren't there. In an edition from the first two releases they're punctuation, so there `<U+FEFF>-mice` doesn't begin with `-`, and finds mice.
- A superscript digit or a fraction sign (¼, ½, ¾, U+2150 to U+215F, U+2189) straight after one of 0 to 9 begins a new word, so "10¹²" is "10" and "12", and "2½" is "2", "1" and "2".
- In an abstract or a query, ™, ℠, ®, Ⓡ, 🅪, 🅫 and 🅬 each end the word before them, are no part of any word, and add nothing to an article's length. Other signs that stand for letters or digits are read as those, so "Ca²⁺" is "ca2" and "5㎎" is "5mg".

### Articles
- Only an article's words are kept, so an abstract can't be read back.
- A DELETE of no article gets `OK`, and makes no new revision.
- Keeping an article on just one shard is the editor's job. If two have it, it's counted twice, and both return it.

### Summaries and editions
- A summary is refused if a word isn't one that splitting a text could give (though it may have letters such as ø, ß and α), or if no articles could have its counts. One that reuses its number with other counts gets `ERR conflict`.
- A shard checks every 30 s that each peer has its newest summary, and sends it again if not.
- If a shard loses its data or goes back to a backup, its peers refuse its reused numbers until they're told to FORGET it.
- A peer that sends the highest number in another's name keeps that shard's real summaries out, until every edition with it is dropped and it's forgotten.
- All coordinators share the editions, and any may drop one.

### Queries
- A query's repeated word counts once.
- A position works only in the request that gave it, and an edition with the same fingerprint. SEARCH needs the same words, in any order. FIND needs the same terms, operators and parentheses, in the same order, even parentheses that change nothing, as in `(a) OR b`.
- A position from the first release gets `ERR wrong_position` if its query has ™ or ℠, and so has other words now.
- Between quotes, parentheses are punctuation, and a part with no words and no `*` is skipped, so `"IL - (6)"` is `IL-6`. Punctuation may come before a `*`, so `IL-*` is `il*`.
- An expression of nothing but white space such as U+00A0, which doesn't separate a line's fields, gets `ERR bad_query`.

### Memory
- Once deleted or replaced articles have been removed, and until the shard restarts, others may take their place even though it's full, unless 60% of the limit less 5 MiB is in use. For a third as many as were removed, that's the whole 60%.
- On a full shard, a PUT and the removal of old articles wait for any search or PUBLISH that began more than a few changes earlier. That's about a dozen ordinary abstracts for each 256M of the limit. So a full shard that's searched without a pause is slow to refill.
- From three quarters of the limit, whatever adds data gets `ERR full`, even PUBLISH. A PUBLISH, SEARCH, FIND or COUNT that doesn't fit gets it at any level, and a PUBLISH needs room for several copies of its summary. Any other request that's stopped for memory gets `ERR full` if nothing changed, or `ERR down` if something may have.
