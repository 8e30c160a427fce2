# Reviews

Bugs 1 to 5 below have since been fixed, as have the swipe, the drops on a tag and on the caption, and
the party that Undo forgot. The owner kept bugs 6 and 7 and the other cases, which README.md gives as limits.

## 2027-01-09, at 4be3e88

Tried in Chromium: 40 random parties of up to 200 guests, from 320 to 1,920 wide, against the rules for
seats and for the best pair; 20 odd sheets; replacing a party and getting it back, with two tabs and
with links; full storage; a double click on Remove; and renaming by mouse and by touch. The layout was
also run on some 6,500 parties without a browser. No seat, count or best pair was wrong.

### Bugs, worst first

**1. A replaced party is lost for good when another tab makes any change.**

- Input: in tab A, add a guest to the block party. Open a link to another party in tab B. It asks
  "Replace your potluck? … Undo can bring yours back until you leave the page." Press Replace. Go back
  to A, which now shows the link's party, and switch one dish off. Return to B.
- Right answer: the host can still get their party back, since neither page was left. The question
  promises that, and README.md says that Undo works "until the page is left". Neither has an exception.
- What it did: Undo is off in B, with no notice. Undo in A takes back only the switch. Neither tab can
  bring the party back. A test expects another tab's change to end Undo, but the host is never told.
- It needs no edit at all, either. Replace your own party with a sample in A, and then open a link in
  B. B asks nothing, A's Undo goes off, and B's Undo goes back only to the sample.

**2. In a sorted guest list, the click that ends a rename is lost.**

- Input: in the block party, open Guests and sort by Name. Change Ana to Zana, and without pressing
  Enter, click Ben's box for Pie.
- Right answer: Ana is renamed and Ben likes Pie. A click on a box does both in the unsorted list.
- What it did: Ana is renamed and the rows shift, but Ben's taste isn't recorded, and nothing says so.
  A tap is lost too, and so is a click on Ben's Remove.

**3. Two Cyrillic or Greek faces can differ only in case.**

- Input: add the guests `Владимир, владислав`, or `Κωνσταντίνος, κωνσταντίνα`.
- Right answer: `Вла…мир` and `вла…лав`, as `Vladimir, vladislav` get `Vla…mir` and `vla…lav`. README.md
  says that no two faces read the same, and that texts which differ only in case do read the same.
- What it did: the faces are `Влади…` and `влади…`, and `Κωνστ…` and `κωνστ…`.

### For the owner to decide

These follow README.md, but could hurt a host.

- **Two stray quotes can swallow rows of a sheet, with no problem listed.** Here two guests have a ditto
  mark for a note, and the cells are separated by tabs:

      Name	Notes	Tacos
      Al	no nuts	yes
      Dee	"	yes
      Flo	"	no

  The preview has "Al likes Tacos" and "Dee likes nothing", and Apply is on. Flo is missing, and Dee has
  her answer. That's right as CSV, and the only sign of it is in the preview's list of guests. No real
  spreadsheet was at hand, to see which of them copy such a cell unquoted.
- **Side plates are given where circles do have room,** though SPEC.md keeps them for what circles can't
  represent. Paste `Name,Tacos,Curry,Salad,Pie` over `Al,y,n,n,n`, `Bo,n,y,y,n`, `Cy,n,y,n,y`,
  `Di,n,n,y,y` and `Ed,n,y,y,y`. Cy is set aside, and "These circles can't tell the whole truth". But
  switch off Tacos, which only Al likes, and Cy has a seat, with the areas 40% right in place of 78%.
  Circles can seat any four tastes among five dishes, yet 115 of 600 such parties got a side plate.
- **A dish with fewer fans can have the largest platter, even among three.** Paste
  `Name,Tacos,Curry,Salad` over `Al,y,n,n`, `Bo,y,y,n`, `Cy,y,n,y` and three guests with `n,y,y`. Tacos
  has 3 fans and is 319 pixels wide, and the others have 4 and are 311 and 313. The caption does say
  that the areas are 43% right.
- **A sound sheet is refused if its first head has a line break.** With tabs between its cells, and
  `"Your⏎name"` as that head, it's cut at commas, and the host is told that a quote is broken.
- **One guest can be added twice from a sheet.** Rows for `Ana S` with one space, two spaces and a
  no-break space make three new guests, whose names look just alike in the preview.
- **A dish called None of these,** as a form's last choice may be, shares its label with the side plate
  for guests who like nothing. Its fans and those guests are both described as "None of these".

## 2027-01-09, a second look, at 44f5436

Tried in Chromium, on the release build, where the first review didn't look: pinches and swipes on an
emulated phone; drops on tags and on the caption; double clicks, the keyboard and a Japanese input
method; dark mode, forced colors and Hebrew names; mangled links, and Back; 20 more sheets through the
clipboard, of up to 100,000 rows; 900 random parties, for hatching, outlines and labels that collide;
and 1,800 random steps of editing, with the screen compared to the save after each. No seat, count or
best pair was wrong, and nothing panicked. No real phone was at hand.

### Bugs, worst first

**4. Pinching to zoom on a phone changes what a guest likes, and nothing says so.**

- Input: open the block party on a touch screen of 390 by 800. Put one finger on Ben, and another 40
  pixels to the right and 40 down. Spread them, by 60 pixels each.
- Right answer: the page zooms, as it does when neither finger lands on a face, or at least the party
  stays as it was. A pinch isn't a drag, and it's how anyone would try to read the small faces.
- What it did: it didn't zoom. Ben, who liked Tacos + Curry, now likes nothing, and that's saved. There's
  no notice, and the caption that says "Move Ben to…" is below the screen. Undo takes it back, but only
  if the host sees it before leaving the page. Of 50 pinches at random places on the platters, 27
  changed someone's tastes, and 17 zoomed.

**5. The click that ends a rename is lost in the menu too, and in a searched list.** This is like bug 2,
but needs no sorting.

- Input: in the block party, open Menu. Change Tacos to `Grandma’s lemon drizzle cake`, and without
  pressing Enter, click Remove beside Salad.
- Right answer: the dish is renamed and Salad is removed, as happens with the name `Fish tacos`.
- What it did: the dish is renamed and the rows shift, but Salad stays.
- Or search Guests for `u`, change Uma to Emma, and click Yuki's box for Tacos. Her taste isn't
  recorded, though it is if Uma is changed to Umay.

**6. Renaming a dish drops its tick from the form for new guests.**

- Input: in the block party, type Zed under Guests, and tick Tacos and Pie. Under Menu, rename Tacos to
  Fish tacos. Go back, and press Add guest.
- Right answer: Zed likes Fish tacos + Pie. It's the same dish, with the same fans, and README.md says
  that what's in a form stays until it's added.
- What it did: the form still has Zed and Pie, but the other tick is gone, so Zed likes only Pie.

**7. Two Turkish names can differ only in case.** This is like bug 3, but it also doubles a guest.

- Input: with a guest Işık and a dish Pilav, apply the sheet `Name,PİLAV` over `IŞIK,yes`.
- Right answer: Işık now likes Pilav, as Ana would like Tacos after `Name,TACOS` over `ANA,yes`. At the
  least, README.md says that no two faces or dishes differ only in case.
- What it did: it adds a second guest and a second dish. The faces are `Işık` and `IŞIK`, and the tags
  are `Pilav` and `PİLAV`.

### For the owner to decide

- **A swipe to scroll moves a guest if it starts on a face.** On the same phone, 9 of 50 upward swipes
  from the platters changed someone's tastes, with the caption below the screen. Dragging by finger is
  meant, but no notice follows a move.
- **A guest who's dropped on a dish's tag comes to like nothing.** Drag Lou to the middle of any of the
  block party's five tags, and the three tastes are erased, since the middles lie just outside the rims.
  The caption does say "Move Lou to None of these".
- **A guest who's dropped on the caption goes to the region that's hidden under it.** At 1,000 by 650,
  drag Priya down off the picture, to the caption's words. She goes from Curry to Tacos + Dumplings, as
  the caption warns. Where the whole picture fits the window, such a drop calls the move off.
- **Undo forgets a replaced party after 200 changes,** as README.md allows, and entering a large party
  by hand can take that many. But the question promises it back "until you leave the page".
- **A sheet with no heads, or a title above them, has no problem listed.** A bare column of Ana, Ben and
  Cy adds only Ben and Cy. A title row over `Name`, `Tacos` and `Pie` makes a guest called Name, and
  everyone likes nothing. The preview shows this, and Apply is on.
- **A column of names with commas is split.** In the form for new guests, the lines `Silva, Ana` and
  `Jones, Ben` add four guests, with no preview.
- **A curly apostrophe makes another name.** With O'Neil and Mom's pie in the party, a sheet that has
  O’Neil and Mom’s pie adds a second of each, and neither gets a number. Some phones type the curly one.
