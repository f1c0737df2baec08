# Notes

## Rules that must always hold
README.md's limits give the wordings for which the program is known to fall short of these.
1. The longest defined phrase wins. Service Credit is never counted as Service, wherever a page
   ends.
2. A local definition and its forms apply only within their own schedule or clause, and there they
   beat a wider one. A schedule takes in its annexes, wherever they're placed.
3. Every finding quotes the exact words and gives their line.
4. A plural or a possessive is a use of its term, and a capital that merely starts a sentence, a row
   or a cell is not a term.
5. A term that I use, in any of its forms, is never called unused, and one that I don't use always
   is.
6. Every circle of definitions is reported, and nothing else is called circular. Naming a formula's
   result or a table's column makes none.
7. A clause is shown with every definition that it relies on, however indirectly, even through a
   table in a glossary.
8. A term is never called undefined where one of its definitions applies.
9. A glossary's entry gives the same definitions, scopes, links and findings as it would with its
   term in quotation marks.
10. The layouts of an entry define nothing new outside a glossary.
11. `--capitals` only adds findings. All the others, and the numbers of definitions and uses, are as
    they are without it.
12. Words that have all of their term's capitals are never called a slip of it.
13. A list gives the same links and findings whether its items are numbered or lettered, within the
    limit in README.md.
14. A term that's used anywhere in a meaning counts for circles and for `show`.

## Other rules
These add to those in SPEC.md and README.md.

### Definitions
- An article inside the quotation marks is no part of the term: ("the Buyer") defines Buyer. The
  capital A of "A Shares" is.
- A parenthesis may name a term straight after a quotation. If that quotation is itself being
  defined, the two share one meaning.
- In `papers marked "A" and "B" include`, nothing is defined, unless the sentence has had a verb
  such as "means" already.
- `The "Fee" is` and `(the Fee)` are uses if Fee has another definition with the same scope, and
  `(Fee)` is a use if any other definition applies there, unless a pointer for Fee names its clause
  or schedule. A pointer to the whole agreement names none. Where such a pointer leads, `(Fee)` may
  follow a date or a sum, come before a name or be in full capitals. An earlier `(Fee)` that's only
  a use doesn't keep it, or `(the Fee)`, from defining Fee.
- Inside a meaning, "Service / Credit means" defines Credit, unless Service Credit is defined
  elsewhere, or Service begins a line and the two words are together somewhere else. A line with
  "means that" or "means of" defines nothing.
- If a term is defined twice for one scope, uses go to the first, and `show` prints both. Service
  and Services may be defined separately, and each is then taken as it's spelled.

### Pointers and extensions
- A pointer and its target are used together, and the target may be a form. A pointer to another
  document isn't checked.
- `"Fee" includes` adds to another definition of Fee, even a pointer, if there's one with the same
  or a wider scope. It's part of that one's own meaning, and always relies on it. A circle through a
  form that it gives goes through that definition. Where it adds to its own singular or plural, the
  two spellings are one term. With a colon, `"Fee": includes tax` is a full definition.

### Other forms of a term
- The sentence that gives a term's other forms takes in its list. If it defines several terms, each
  form goes to the one that the remark names, as "correlative to Control" does, or else to the one
  that it's spelled most like, or else to the nearest statement. Naming the term is no use of it,
  and if that term is defined somewhere else, the remark is ordinary words.
- A remark that's a sentence of its own may follow another such remark. It may begin a line, or
  follow a phrase such as "As used here,". After a blank line or any other sentence it gives no
  forms. "Having" correlative meanings counts as "have".
- An unquoted remark goes back to the ", and", semicolon or bracket that opens it, or else over the
  capitalized words that are listed before its verb.
- Other terms count as uses in an unquoted remark, and in a parenthesis that gives forms before the
  verb. A word such as Correlative inside the quotation marks doesn't make such a parenthesis.
- A form such as "Controlled by" or "under common Control with" is no part of a name beside it. One
  that ends in a capitalized word may be: an undefined Entity Controlled is one term.
- A form that has its own definition for the same scope keeps that.

### How far a meaning goes
- A stated meaning is its sentence, any list that hangs from it, and following sentences that begin
  with It, They, This or These. `show` prints and follows the rest of its paragraph too. A meaning
  goes on past a definition that's in a parenthesis, or part way through an entry of its list, and
  takes in that one's words. Any other stated definition ends it.
- What hangs from "where" is its list, the paragraph after its colon or after a semicolon, and each
  next one that has "=" or opens as "B is" does. After "where:", B may be any capitalized words on
  the right of the formula. A formula on the line straight below a colon has its "where" too. A
  table's rows have bars, tabs or prices, and its last needs no stop before the next definition.
- Below a meaning's colon, a title such as `Late Payment` is no part of the meaning if it stands
  above ordinary text or a clause such as 3 or 3.1. One that has a word such as "the" is.
- A parenthesis, or an aside such as `called the "Fees":` or `together the "Fees"`, goes back in its
  sentence to the previous definition or to a verb such as "shall". One that says "together" stops
  at a stated definition in its sentence, and at such a verb only if that's before the first
  parenthesis or entry. In an inner list, it sums up just that list. It goes back over sub-clauses
  that have stops only if it ends its sentence. In `(the "Rent", and together the "Fees")`, only
  Fees goes back.

### Circles and unused terms
- In its own meaning, a term makes no circle straight after "this" or "these", or as the subject
  straight before "includes", "excludes" or "does not include" (also in the plural, or with "shall"
  or "will"). It's still a use. In "tax on the Fee includes", Fee isn't the subject.
- A formula's result may have "%" or "(%)" after it. If it's one letter, A and a are different.
- A use inside a term's own meaning doesn't make it used, even by way of a pointer. A use in another
  definition does, even if that one is unused.

### Scope
- "This clause" in 7.2 is all of clause 7. "This clause 7.2", "this sub-clause", and "this Section"
  under a label such as Section 7.2, mean the narrower one. So does "this paragraph" in the
  agreement, but in a schedule it's the whole numbered paragraph. Under a heading with no number,
  "this clause" or "this section" runs to the next heading that isn't a deeper one in Markdown. With
  no heading either, it's the paragraph and its list. "This definition" is the one that those words
  are in or come straight after, with its list.
- A lead-in with no definitions in its own sub-clause limits the statements in the later ones, as
  far as the end of the narrowest clause around it that has any. It has to announce definitions or
  be left unfinished, so "the following rates apply in this clause" doesn't. Its "this Section" or
  "this paragraph" means all of that clause. In a schedule of definitions, numbered paragraphs count
  as its sub-clauses, but a lead-in that's only for its own clause, paragraph or part limits nothing
  outside that.
- A limit after "and", "but", "where" or a semicolon is for the definitions that follow it in its
  sentence.
- "In this Agreement" inside a schedule makes a definition apply throughout.
- In a schedule, `"Services" means the Services and training` builds on the agreement's Services.
  It's circular only if there's no other definition to build on. `"Services" includes` with the same
  scope isn't one, since it only adds to this definition, and nor is a pointer to this one.

### Uses and names
- If Service is defined and Service Level isn't, "Service Level" is one undefined term, and no use.
  Likewise a Service Credit that's defined only in Schedule 1 is undefined elsewhere, and is never
  counted as Service. Of two defined phrases that overlap, the one that starts first wins.
- A term in lower case is ordinary words outside its scope. So if only Schedule 1 defines "service
  level", then "Service level" elsewhere is a use of Service.
- "Unpaid Fees grow" uses Fees, unless Unpaid Fees also appears in the middle of a sentence.
- A defined term is a use at the start of a sentence, and in a passage in FULL CAPITALS. In such a
  passage nothing is reported as undefined, and several unquoted words in a parenthesis define
  nothing. A list of acronyms isn't one.
- Where a defined term has a whole number anywhere after its first word, as Severity Level 1 does,
  the same words with another whole number are one phrase, and a different term. A reference such as
  Section 3, a law and a listed name are still names.
- Dates, some places and currencies, companies, laws, addresses and the agreement's title aren't
  terms. Nor is the full name before a parenthesis that shortens it. Other acronyms are.

### Headings
- Headings, tables of contents and the title in "clause 5 (Payment)" hold no uses. A short line in
  title case that stands alone is a heading, unless it's the next entry of a list. A short clause in
  sentence case is a heading only if it has text below it, ends in a number or is repeated.
- Unless it has a clause's number or Markdown's `#`, a line is no heading if it's straight after a
  sentence's colon, has "=", or is only "Where". Nor is a later row of a table below a colon, unless
  it ends in a bare number.

### Numbered lists
- A numbered list is plainly unfinished if it has just one item, if the item above ends with a
  semicolon, a comma or a word such as "and", or if the line's own words begin in lower case. Even
  so, a heading with text of its own is a clause, unless it follows "and" or "or", is only a title
  and a stop, or runs into its text as the item above does.
- A `1.` after a colon starts the clauses again, as after numbered recitals, if it's a heading above
  its text or follows words such as "agree as follows". It doesn't if the colon is in a sub-clause's
  first paragraph, or if the earlier numbering goes on after the list.
- For numbered lists, an article counts as a clause. Such a list may hang from an item of another,
  and all its items may be written as `1.`. It may skip to a number that's no later clause's.

### Schedules and annexes
- "Schedule 1" on the line straight after a colon or a semicolon is an entry in a list, and starts
  no schedule. Nor does a row of such headings after which the clauses are numbered on, or a heading
  whose title has a verb such as "is" or "shall".
- A bare "Schedule" under the agreement's own annex starts no schedule. After a bare "Schedule", a
  list that's numbered from 1 isn't the agreement's numbering, even if it comes to the next number.
  A later file with that title is "the Schedule" too. If no schedule has that name, "the Schedule"
  is no limit, and a pointer to it isn't checked.
- An Annex, Appendix or Attachment that follows a Schedule in the same file is inside it, unless
  it's headed "to" another schedule in these files. One that's headed so needs no number of its own.
- A heading such as `Security Addendum` is one line, with no verb such as "is", no colon or tab, and
  no word such as "the" after its first. It starts no schedule if another schedule's heading or a
  word in lower case comes next, or if it repeats the title of the schedule that it's in. It's the
  addendum's title, so that addendum is no schedule of definitions.
- The title of a schedule of definitions may be in brackets, end with a stop or a colon, or be
  wrapped beside "of" or "and". A line in lower case straight below it is more of the title.
- Straight under a schedule's heading, `Definitions:`, `Defined terms` and the like are titles, and
  no terms, unless a word in lower case comes next. Under a bare label, so is any short line in
  sentence case that has a stated definition below it.
- An annex goes by its own title, even in a schedule of definitions. In `Annex A to Schedule 1
  (Glossary)`, the title is the annex's unless Schedule 1 is itself of definitions. If it's headed
  "to" a schedule that isn't in these files, its definitions are local whatever its title.

### Tables, prices and formulas
- A price may follow a word such as "from". A Markdown heading is a heading though it has a price,
  and so is a line that ends with a page number after a row of dots or its only tab.
- A rule such as `|---|` is no row, and nor is a wrapped line of prose that has a price. No row or
  cell begins after "the", and no table after a word such as "of". Straight below a row, a line is
  one too if it only has an empty cell beside a tab, or a price such as "free" after a colon.
- A tab that only sets off a line's number or bullet makes no header of it, and doesn't put a
  glossary's meaning in a row.
- An undefined term doesn't go on over a tab, or from one row or equation to the next. A line that
  opens as "B is" does counts as an equation there.

### Glossaries
- A glossary under a heading with no number runs to the next heading that isn't a deeper one in
  Markdown, or to the next numbered clause. It takes in the clauses that come straight after its
  heading, and those of a schedule or an article whose title it is.
- `1.1 Definitions:` and `Defined terms` head a glossary, though they're no headings otherwise. A
  bullet or a line in a table of contents heads none. An item's ends at the next item with a
  heading.
- For "following definitions", an article, a part or an annex counts as a clause, and an item
  doesn't. In no clause or schedule, those words make a glossary as far as the next heading or
  numbered clause.
- A lead-in such as `In this Agreement:` is no entry, and nor is a reference such as `Clause 5:`, or
  a term that has no meaning after it. A meaning may begin below its colon, unless that follows a
  word such as "Where". A term doesn't end with a link, and a hyphenated word counts as one. The
  "and" that parts an entry's terms comes after the last comma. Nothing parts a quoted term.
- A bulleted term that's alone on its line is no entry straight below a bullet that's none. Nor is
  it at the foot of a page, straight below a line that's in no bullet.
- An entry's row needs no bars at its ends if its table has a rule such as `---|---`.
- A meaning's table may be below any colon in it, such as an item's or that of "where:". An entry
  ends the table if it's bulleted, if it lacks the table's bars, or if it follows a blank line and
  isn't set out as the rows are. No finding says that such a table's row would define a term.
- Words that end in a limit such as "in this clause:" lead into entries even inside a meaning, if
  the limit opens its sentence or follows "and" or a semicolon. So does a later sentence with
  "definitions" or "meanings", and one such as `Note: the following definitions apply:`.

### Page breaks
- After an unfinished sentence, a clause, item, schedule or definition still starts at the top of a
  page, unless it reads as the rest of that sentence: "set out in / Schedule 1", "thirty / (30)
  days", the rest of a defined phrase or a quoted term, or "Priority / 2 Incidents" in clause 1 if
  no clause has had a number without a stop. That last is a heading only if "2 Incidents" fills its
  line, and clause 2.1, an item (a) or a new sentence comes next. A number that's alone on the
  page's first line is read with the next line. A heading without a label doesn't start there.
- After a finished sentence, a page break that has a blank line ends the paragraph, unless it's
  between a definition and a remark about it, or between two sentences of one meaning.
- An entry doesn't start at the top of a page if its term is the rest of a defined phrase, unless it
  has a tab or is a table's row. A page may end inside an entry's term, if that's beside a link or
  the whole term is used somewhere. It may also end between a term that's alone and its meaning,
  unless that begins with "of", "and", "or" or a verb such as "is".

### Slips
- The longest phrase wins among slips too, even if it doesn't apply there. So with Service Credit
  Cap defined, "service credit cap" is never a slip of Service Credit. A term's other forms have no
  slips. A slip may take in a shorter term or name, as "Service credit" does, but never cuts one in
  two. Words that are themselves a use or a listed name are no slip.
- In a slip, a number is a word, and only the start of a hyphenated word needs its capital. So "tier
  1" is a slip, and "Third-party Software" and "non-business day" are none.
- For slips, a term's own meaning is that of any of its definitions. A parenthesis's goes back past
  "shall", so `The initial term shall be a year (the "Initial Term")` has none.
- A term that's a whole title is no slip, as in "clause 5 (service credits)", in "5.1 Service
  credits. We pay", or where "Service credits" stands alone and is in no list.
- A pointer or an extension shares one finding of slips with the definition that it leads to. That
  names whichever governs the first slip.

### Quotations
- A finding shows a line break, a page break or a run of spaces as one space, and a control
  character as U+FFFD. An `&nbsp;` beside a page break is part of that break. `show` prints a
  break's lines and page number. It leaves out the form feeds at the start of a line, and prints any
  other as one space.
- Only LF or CR LF ends a line. Markdown's `>` and backslash escapes don't affect the reading, but
  are quoted as they're written.
