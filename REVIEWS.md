# Reviews

## 2027-01-09, at 4be3e88

Tried in Chromium: 40 random parties of up to 200 guests, from 320 to 1,920 wide, against the rules for
seats and for the best pair; 20 odd sheets; replacing a party and getting it back, with two tabs and
with links; full storage; a double click on Remove; and renaming by mouse and by touch. The layout was
also run on some 6,500 parties without a browser. No seat, count or best pair was wrong.

### Bugs, worst first

**1. A replaced party is lost for good when another tab makes any change.**

- Input: in tab A, add a guest to the block party. Open a link to another party in tab B. It asks
  "Replace your potluck? … Undo can bring yours back until you leave the page." Press Replace. Go back
  to A, which now shows the link's party, and switch one dish off. Return to B.
- Right answer: the host can still get their party back, since neither page was left. The question
  promises that, and README.md says that Undo works "until the page is left". Neither has an exception.
- What it did: Undo is off in B, with no notice. Undo in A takes back only the switch. Neither tab can
  bring the party back. A test expects another tab's change to end Undo, but the host is never told.
- It needs no edit at all, either. Replace your own party with a sample in A, and then open a link in
  B. B asks nothing, A's Undo goes off, and B's Undo goes back only to the sample.

**2. In a sorted guest list, the click that ends a rename is lost.**

- Input: in the block party, open Guests and sort by Name. Change Ana to Zana, and without pressing
  Enter, click Ben's box for Pie.
- Right answer: Ana is renamed and Ben likes Pie. A click on a box does both in the unsorted list.
- What it did: Ana is renamed and the rows shift, but Ben's taste isn't recorded, and nothing says so.
  A tap is lost too, and so is a click on Ben's Remove.

**3. Two Cyrillic or Greek faces can differ only in case.**

- Input: add the guests `Владимир, владислав`, or `Κωνσταντίνος, κωνσταντίνα`.
- Right answer: `Вла…мир` and `вла…лав`, as `Vladimir, vladislav` get `Vla…mir` and `vla…lav`. README.md
  says that no two faces read the same, and that texts which differ only in case do read the same.
- What it did: the faces are `Влади…` and `влади…`, and `Κωνστ…` and `κωνστ…`.

### For the owner to decide

These follow README.md, but could hurt a host.

- **Two stray quotes can swallow rows of a sheet, with no problem listed.** Here two guests have a ditto
  mark for a note, and the cells are separated by tabs:

      Name	Notes	Tacos
      Al	no nuts	yes
      Dee	"	yes
      Flo	"	no

  The preview has "Al likes Tacos" and "Dee likes nothing", and Apply is on. Flo is missing, and Dee has
  her answer. That's right as CSV, and the only sign of it is in the preview's list of guests. No real
  spreadsheet was at hand, to see which of them copy such a cell unquoted.
- **Side plates are given where circles do have room,** though SPEC.md keeps them for what circles can't
  represent. Paste `Name,Tacos,Curry,Salad,Pie` over `Al,y,n,n,n`, `Bo,n,y,y,n`, `Cy,n,y,n,y`,
  `Di,n,n,y,y` and `Ed,n,y,y,y`. Cy is set aside, and "These circles can't tell the whole truth". But
  switch off Tacos, which only Al likes, and Cy has a seat, with the areas 40% right in place of 78%.
  Circles can seat any four tastes among five dishes, yet 115 of 600 such parties got a side plate.
- **A dish with fewer fans can have the largest platter, even among three.** Paste
  `Name,Tacos,Curry,Salad` over `Al,y,n,n`, `Bo,y,y,n`, `Cy,y,n,y` and three guests with `n,y,y`. Tacos
  has 3 fans and is 319 pixels wide, and the others have 4 and are 311 and 313. The caption does say
  that the areas are 43% right.
- **A sound sheet is refused if its first head has a line break.** With tabs between its cells, and
  `"Your⏎name"` as that head, it's cut at commas, and the host is told that a quote is broken.
- **One guest can be added twice from a sheet.** Rows for `Ana S` with one space, two spaces and a
  no-break space make three new guests, whose names look just alike in the preview.
- **A dish called None of these,** as a form's last choice may be, shares its label with the side plate
  for guests who like nothing. Its fans and those guests are both described as "None of these".
