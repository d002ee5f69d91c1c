# Reviews

## 2027-01-08, after "Forgive a mark that just misses its winter"

**No bug found.** All of this was tried on the built page, in Chromium:

- 400 random counts on 20 cores, with doubts and 1,967 forgiven marks, against a separate model that
  tries every way to pair the near misses. The sums, the kind of verdict and the first page of slips
  all agreed, ties included.
- A mark on every millimeter of a long core (6,048 marks), and a logbook of 500 dated cores. Dating
  took about a second, and the logbook less.
- Mouse, keys and touch: Undo during a drag, a drag let go off the canvas, keys during a question,
  pinching, turning a phone, and paging and sorting the slips across a change of core.
- Saved work: Back during Clear's question, Bring them back from another core, two tabs on one count,
  odd links, a save cut short and full storage. The page warns of the last two.
- README.md says that a tab from before Doubt makes every mark sure. Rebuilt with today's Stet, that
  page refused to save and said so, and the doubts were kept.

### For the owner to decide

Each of these follows README.md, but could hurt a user. The worst is first.

1. **A tap right on the next winter can remove a mark that would have been forgiven.** On halcyon-77,
   one winter is cold down to 1377 mm, and the next has its middle at 1386. Mark 1381 mm, and a second
   later tap 1386, by mouse at 50% or by finger at 100%. The first mark goes, and none is made. With
   the other winters marked, keeping both would be a perfect count, and having neither is 2 years too
   young. The ticket leaves making and removing marks unchanged, but this is the aim that it's meant to
   forgive. Should the second tap make a mark?
2. **A killed browser loses marks without a word.** I made 9 marks over about 25 seconds, and killed
   Chromium. It reopened with 1. A minute could be most of a short core. Is that acceptable?
3. **One damaged entry vanishes without a word.** With `"is_dated": "x"` in one of two saved entries,
   the page gave no warning, and the next mark saved the logbook without that count. The page only
   warns if nothing can be read. Should it warn here too?
4. **A reload can show another core.** Mark halcyon-1 at the plain address, mark thaw-1 in a second
   tab, and reload the first. It shows thaw-1. The first count is still in the logbook, but it looks
   lost. Should a tab keep its own core?
