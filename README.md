# Plates That Overlap

This page helps the host of a potluck see who likes what, and choose which two dishes to make. You record
who likes each of up to five dishes. The page slides and sizes round platters so that their overlaps match
those tastes, and seats each guest inside exactly the dishes that they like. When the circles have no
place for someone, it says so and gives them a side plate.

## Try it

The page is written in Stet, whose pages are experimental, and needs Node 22.15 or later. It has been
tried only in Chromium. Run `stet run --watch`, and open http://127.0.0.1:8080. It begins with a sample.

1. Press **New potluck**, and choose **Start with an empty table**.
2. Press **Paste a sheet**, paste these lines, and press **Apply**.

   ```
   Name,Tacos,Curry,Pie
   Al,yes,yes,no
   Bo,yes,yes,no
   Cy,yes,no,no
   Di,no,no,yes
   Ed,no,no,no
   ```

   Tacos now has 3 fans, Curry has 2 and Pie has 1. Ed is alone on the only side plate, "None of these".
3. Open **Best pair**. It gives Tacos + Pie, and says "Pleases 4 of 5 guests. No other pair does as well.
   It misses Ed."

## What's proved and what's only tested

It's proved that every guest gets one seat, inside just the platters that they like or on a side plate,
that the counts are exact, and that no pair beats the recommended one. It's also proved that an edit
changes only what it should, that no two faces or dishes are given texts that read the same, and that an
Apply that goes through carries out just the plan behind a sheet's preview.

The search for a good layout is only tested, and so is all that the page draws. So are reading a sheet's
text, telling which names read the same, the controls, dragging, saving, Undo and links.
[The checks in detail](#the-checks-in-detail) says where each proof stops.

## Rules that must always hold

The first three come from SPEC.md.

1. Every guest appears once, inside exactly the served platters that they like or on a labeled side plate.
2. The count for each combination is exact, even when the areas are approximate.
3. The recommended pair of dishes pleases at least as many guests as any other pair.
4. No two faces read the same, and nor do two names in the bars, or two dishes.
5. A dish's name is always shown whole, and each of its boxes has it alongside or at the head of its column.
   No pointer line is drawn over a tag's words, and no dish's head touches the guest list's sort arrow.
6. A guest's card never passes to another guest.
7. A click acts on what was pressed, even if it ends a rename.
8. Scrolling and zooming never change the party.
9. The last party that the host agreed to replace can be brought back, whole, until they leave that page.
10. Apply does exactly what the preview showed, or nothing. What the sheet doesn't answer stays as it was,
    and applying the same sheet again, with the same choices, changes nothing.
11. An answer under a sheet's question goes to the dish in its brackets, and to no other.
12. Any party's copied sheet, pasted on an empty table, gives the same guests, dishes and tastes in the
    same order.

## How the page behaves

### The table

- Switch a dish on or off, and the table rearranges itself. The same counts always give the same platters,
  so Undo and links bring back the same picture. Dishes with just the same fans share a rim, in stripes.
- Point at a guest or a region for its exact count. Nobody sits in a hatched region. Guests who like none
  of the served dishes get a side plate labeled "None of these".
- A true seat comes before a true area, so the platters bend to fit one more guest in. A group that the
  first layouts leave out is squeezed in, unless that costs over ten points of accuracy and leaves the
  areas under 55% right. With up to three tastes, there's no such limit. Faces don't shrink for a seat.
- **Unfold into bars** gives the exact picture. The line under each bar is what its area suggested.
- **Best pair** ranks every pair, even of dishes that are switched off. A pair *pleases* a guest who likes
  at least one of the two. Ties go to the pair that more guests like both of, then to the one whose first
  dish is earlier on the menu, and then to the one whose second is.

### Editing

- **Guests** and **Menu** edit the party, and work by keyboard too. What's typed in a form stays through a
  reload, until it's added or the tab is closed.
- A name is changed by Enter or by leaving its field. A click or tap that leaves it does its own job after
  the rename, as a separate step to undo. Nothing moves until the button is let go.
- Drag a guest somewhere else to change what they like. The bare cloth is for those who like nothing. A
  drop is called off on a dish's tag, on anything that lies over the picture, such as the caption or a
  toast, and outside the window. The caption says "There's no seat here" beforehand.
- On a touch screen, a lone finger lifts a face after resting on it for a third of a second, within ten
  pixels. Until then the page scrolls and zooms. A second finger, anywhere, calls the move off. A pen on
  such a screen counts as a finger.
- Click or tap a guest for a card of their tastes. It closes when its guest goes, and when the party is
  replaced, by a sample, a link, or Undo or Redo of either. Another tab's save closes it if that changes
  the guest's name, or both the menu and who's coming, unless it only adds to the ends of both, as a sheet
  does, or takes that back.

### Saving and sharing

- The party is saved in this browser, and its tabs share it. A tab that has slept through another's changes
  catches up at the next edit, and asks for that edit again.
- Undo (Ctrl+Z) takes back up to 200 changes, until the page is left or another tab changes the party.
- **Copy link** puts the whole party in a link, names and all. **New potluck** has an empty table and three
  samples. Each of those, like a link, asks before it replaces the host's own work. Replacing an untouched
  sample asks nothing, and leaves any kept party alone.
- The tab where the host presses Replace keeps their party until it's left or reloaded, whatever happens in
  any tab, and New potluck offers **Bring back the replaced potluck**. That's a replacement like any
  other, so if it asks, the two parties change places.
- A saved party that can't be read gives way to the sample. Each visit then has a notice, which stays until
  it's dismissed or the party is changed. That change moves the old text to the key `party.unread`. A link
  that opens over such a save gives a shorter notice.
- A saved party whose ids are over half the largest Int has its guests numbered afresh as it's read.

### Names on the screen

Two texts *read the same* if they differ only in case, invisible characters, the width of a gap, or how a
letter was typed. The common Cyrillic and Greek twins of Latin letters count as those letters, in either
case, so в reads as b because В looks like B. What's saved and shared is always the name as it was typed.

- A face has a short form of its name, such as "Sam", "Ana S" or "Barth…". If that clashes, it has the
  name's first three letters and up to three later ones, as in "Mar Gom" and "Chr…ine", or the whole of a
  name that has up to seven. It prefers letters that no other clashing name offers, then the start of a
  word, then the end of the name. If all of those are taken, it keeps its short form, with a number if
  need be, as in "Al B" and "Al B #2". The texts depend only on the names and their order. The names in
  the bars follow the same rule.
- A dish's name is wrapped or set smaller to fit. If two read the same, or differ only in spaces, the later
  one gets a number. "Rice + beans" is put in quotes if Rice or Beans is a dish too.

### Pasting a sheet

- Cells are separated by tabs if the first line that isn't blank has one, and otherwise by commas. They may
  be quoted as in CSV, and are trimmed. Blank rows are skipped, and a cell that's missing or draws nothing
  is blank. A quote is *broken* if it opens a cell and never closes, or has text after it closes. One in
  the middle of a plain cell is just a letter, since spreadsheets copy it that way.
- The first row always has the heads. The names are in the first column that's headed Name, or else in the
  first column, unless the host chooses another. They match by the rule for a name that's taken, and keep
  their first spelling. If a guest has several rows, later answers win, cell by cell.
- Yes, y, x, 1, true and ✓ mean "likes", and no, n, 0 and false mean "doesn't", in any case. A blank keeps
  the recorded taste, and means "doesn't" where there's none.
- Each other column with a head has a tick box, and only ticked ones are read. It starts ticked if it names
  a dish on the menu. Otherwise it's a new dish, and starts ticked unless it holds something that isn't an
  answer, or has rows that are all blank. Each column that's left out says why.
- A head that ends in square brackets, such as `Would you eat? [Tacos]`, is a *question*. It stands for the
  dish that's named after the `[` that pairs with its final `]`, trimmed, whatever comes before. If those
  brackets are blank, or that `]` has no partner, it's a plain head.
- A question's dish does all that a plain head does, and is all that the preview names. Its tick box has
  the whole head and says which dish it stands for, in the menu's spelling if it's there. Problems give the
  whole head. The row of heads and the column of names are found by whole cells.
- The preview names the new dishes, the new guests with their tastes, each taste that changes, and anyone
  with several rows, and counts the sheet's unchanged guests. It follows the text, the choices and the
  party. Without heads there's no preview.
- The text and the choices outlast closing the dialog or a reload, until they're applied. A choice stays
  with its whole head while the text is edited, and is forgotten when the text is emptied.
- These are problems: a ticked cell that's neither an answer nor blank, a blank or overlong name, two
  ticked columns for one dish, a broken quote, over five dishes or 200 guests in the end, and a first row
  that has an answer and no Name. Each is listed with its row, as a spreadsheet numbers it, and its head.
- Apply is off while there's a problem, or nothing would change. It's one edit, with one Undo. New guests
  and dishes go last, in the sheet's order. New dishes are switched on, and those that are off take answers
  and stay off. Nothing is removed or renamed.
- If a name in the form for new guests has a tab between two words, Add guest moves the form's text to
  Paste a sheet, in place of any that was there, and adds nobody. A tab at a name's start or end, as after
  a comma, is trimmed.

### Copying a sheet

- **Copy sheet** gives tab-separated text, headed by Name and every dish in the menu's order, with a row of
  yes and no for each guest, oldest first. It says whether the browser let it copy.
- Names are quoted where that's needed, and get a ' where a spreadsheet could run them as a formula.
  Pasting takes that mark off.
- A dish whose own name would pass for a question is put in brackets, so `Rice [fried]` is headed
  `[Rice [fried]]`. That's also how to head it by hand, since a bare `Rice [fried]` stands for "fried",
  whatever is on the menu. If such a name's own brackets don't all pair up, its head ends in a ' instead,
  as in `Dip :] [hot]'`, and a name that looks like that head gets one more. Pasting takes one ' off such
  a head, and off no other.

## Limits

- A party has up to five dishes and 200 guests. Names have up to 30 letters and 1,200 bytes, and two guests
  or two dishes can't share one. A name that draws nothing counts as blank.
- A group may get a side plate although another layout could have seated it. Where circles can't show a
  party, the areas can be far off, and a dish with more fans may get the smaller platter.
- Turkish İ and ı aren't matched with i and I. Names that differ in a gap or a kind of apostrophe are
  different names. Likenesses that depend on the font, such as I and l, aren't caught.
- A dish that's called None of these shares that label with the guests who like nothing.
- In the form for new guests, commas always split names, and renaming a dish unticks it.
- A title above a sheet's heads is taken for them, and so is the first of a bare column of names. A line
  break in the first row can hide its tabs. Two stray quotes can join rows.
- A name with a carriage return comes back from a copied sheet with a line feed, because a browser's text
  field changes it. Only a link or a save that was written by hand can hold such a name.
- With very wide dish names in a short window, the caption can flicker under the pointer.
- On a phone, the caption may be below the screen during a drag.
- A browser that's killed may lose its last minute of saves.

## The checks in detail

**The seating.** The layout is a search in floating point, and can only propose platters and seats. The
rules check each proposal in whole numbers, and give a side plate to any group whose seats would mislead. A
*group* is the guests who like just the same served dishes. For any party and any proposal, it's proved that:

- Every guest is in exactly one group, and has one seat. The table and the bars each have exactly one face
  for every guest, and each group has one bar.
- A seat among the platters is wholly inside each served platter that its guest likes, and wholly outside
  the other served ones, and no two such seats overlap. Any other seat is wholly on a side plate for just
  the served dishes that its guest likes.
- A group gets a side plate only if it likes nothing that's served, or the search didn't find it true seats.
- Each group's count is exact, as are the counts that size the platters. The largest group comes first.

Those proofs would let the search put everyone on side plates, so how well it does is only tested:

- Three dishes never need a side plate, and nor do three tastes among five dishes. A needless one turns up
  in up to 2% of the test parties that circles are known to have room for. Other parties fare worse, and
  about one in five got one in a trial of four tastes among five dishes.
- The areas are measured by the share that lies in the right region, if all of it stands for the guests who
  like something. Two dishes that have fans are over 98% right, or over 80% if a thin crescent has to be
  widened for a seat. Parties that three to five circles can show are over 96% right on average, and over
  80% at worst. In all of those, a dish with a fifth more fans than another has the larger platter. Random
  five-dish parties are over 72% right on average.

**The drawing** is only tested, including the scaling, the labels, the bars' lengths and every figure.
Chromium measures the first sample with all 32 settings of its switches, and parties of 1 to 200 and long,
wide or look-alike names at the widths of a laptop and a phone. Without a browser, 150 random parties are
checked for faces that overlap or stray, and 200 for pointer lines that cross another tag's words. A line
that found no way round would go under the tag. The meter's contrast is worked out from the style sheets.

**The pairs.** It's proved that with two dishes or more there's a recommended pair, and that no two dishes
please more guests. The ranking lists every pair just once, in the order that's given above, with the true
numbers who like either and both. Counting its ties and wording the advice are only tested.

**The host's record.** These are proved of the methods of `Party`, though a plain function in their file
could go around them:

- Only dishes on the menu can be liked or served.
- Each edit does what was asked, and leaves all else as it was, even the tastes for dishes that are off.
- A guest or a dish is added or renamed unless the name is blank, too long or taken, or there's no room for
  another. A refused edit changes nothing. Telling which names look blank is only tested.
- No method, even one that's written later, loses a guest or a dish unless it's the one that removes them.
  Likewise, a name or a picture is changed only by its own edit, a taste for a dish on the menu only by a
  tick or a move, and a switch only by serving.

A party that's read from storage or a link is checked at run time. It's refused if it has over 200 guests,
repeats a guest's id or a dish's slot, or likes or serves a dish that isn't on its menu. A link's names and
pictures are checked too.

**The names.** It's proved that each guest gets one text for their face, and that no two of those read the
same, nor two names in the bars, nor two dishes' names. A face whose short form clashes with no other keeps
it, and each dish keeps its slot and its picture. Telling which texts read the same is only tested, though
for every letter that has two cases. So are making the short forms, choosing letters before a number, and
keeping a dish's name whole.

**The sheets.** Once a sheet has been cut into cells and its columns are chosen, it's proved that:

- A question stands for the trimmed name in its final pair of brackets, and any other head for itself, or
  for itself without a final '. Each column has the dish that its own head stands for. The head that's
  chosen for a dish in a copied sheet stands for that dish, whatever its name.
- No answer or dish is made up. Each answer that's read comes from one of that guest's rows, in a ticked
  column that stands for that dish, and each dish that's read has such a column.
- The *plan* that the preview is worded from adds, in order, just the guests and dishes that were read and
  that the party hasn't got. It changes just the tastes whose answers differ from the record.
- If Apply goes through, it does that plan and no more, and the new dishes are on. The old guests and dishes
  keep their names, places, pictures and switches. After that, the same answers plan no change.

It isn't proved that the whole sheet is read. Tests check that just its guests are read, that no answer is
missed, that later answers win, that the same text reads the same twice, and that an Apply that's on goes
through. Cutting and quoting cells, choosing columns, finding problems and wording the preview are only
tested too, as is telling which words are answers, which brackets look blank and which heads lose a '. A
thousand random sheets are compared with retyping them, and four thousand awkward parties are copied and
pasted back. The dialog is tried by keyboard, by touch and in two tabs.

**The controls** are only tested, along with the card, saving, Undo, links, and replacing a party or bringing
it back. Random sessions of edits are compared with a plain record, and each way to edit is tried in a tab
that has missed a save. A press that ends a rename is compared with pressing Enter first. Drops are tried at
random points in three sizes of window, as are random swipes, and a second finger at each point of a move.

Touch is emulated, and no real phone or pen has been tried. That a pinch does zoom, and that a swipe on a
stalled page stays a swipe, were tried only by hand. No test covers a drop outside the window, or a
browser's refusal to copy.

## The code

`stet prove` checks the claims, and `stet test` runs the tests, many of which need Chromium. `stet release`
writes the site to site/dist.

| In site/src | What it has |
|-|-|
| rules/ | It has the party, its groups, the seating and the pairs, with most of the claims. |
| layout/ | The search moves platters as if guests were air pressure, and then has guests jostle for seats. |
| picture/ | It works out where each thing goes in the SVG, as a table or as bars, and what it's called. |
| sheet/ | It copies a sheet, and takes a pasted one from cells to a plan, which report.stet puts into words. |
| state/ | It has the vars. An edit goes from editing.stet, after any rename, through history.stet to saving.stet, and the views read the result from potluck.stet. |
| views/ | It has the markup and its styles. |

Tests are beside the file that they're about, or at the top of site/src if they span several. They share
helpers.tests and parties.tests. Spec functions and slow models, such as `belongs_at`, `read_slowly`,
`retyped` and `expect_truthful`, repeat the code on purpose, so keep them apart from what they check.

The page uses Stet's look, data_table, undo, dialog, menus, tabs, toasts, tooltips, shortcuts and icons. It
leaves out these parts, which might have fitted:

- It doesn't use zoomable, because dragging already moves guests. Pointing at a small face gives its name.
- It doesn't use MultiSelect for a guest's dishes, since five checkboxes take one click each and line up.
- Only the guest list uses data_table. The pairs are a ranked list of buttons whose order is the point, and
  a sheet's preview is a few lists of sentences, so that it wraps on a phone.
- Sheets use Stet's csv, since data_table's clipboard_text reads only tabs, can't report a broken quote,
  and leaves a guest called +1 unmarked.
