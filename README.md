# Land Description Watch

Title reviewers have to hear about any new claim on land that they're about to insure. This program tells them. It's a broker that reviewers and recording clerks connect to over TCP.

A reviewer watches parcels, which are described as parts of survey sections, such as "the north half of the southeast quarter of Section 12, Township 3 North, Range 4 West". A clerk publishes each newly recorded document with its description. The broker reads the description, and sends a notice to every reviewer whose parcel it overlaps. The notice gives the shared land, as an exact fraction of a section and as a short description.

If the broker can't read a description, the document waits on a review channel until a clerk deals with it. Meanwhile, the broker alerts the reviewers whose sections the text names.

## Try it

Build the broker, and start it with one clerk and one reviewer. It keeps what it saves in the folder `data`.

    stet build
    export CLERK_TOKENS=cy:example-token-for-cy
    export REVIEWER_TOKENS=ann:example-token-for-ann
    tmp/main --listen 127.0.0.1:7400 --data data

Run `nc 127.0.0.1 7400` in two more terminals, one for the reviewer ann and one for the clerk cy. Type what follows each `>`, and you'll receive what follows each `<`. A connection that sends nothing in its first minute is closed.

First ann watches a parcel, and cy publishes a document that overlaps it. She gets a notice, and acknowledges it so that it isn't sent again.

    ann> AUTH reviewer example-token-for-ann
    ann< OK ann
    ann> WATCH farm The north half of the southeast quarter of Section 12, Township 3 North, Range 4 West
    ann< OK 1/8 N1/2 SE1/4 Sec 12 T3N R4W
    cy > AUTH clerk example-token-for-cy
    cy < OK cy
    cy > PUBLISH 2027-101 E½ Sec. 12, T3N, R4W, except the W½ thereof
    cy < OK published
    ann< NOTICE 1 2027-101 farm 1/16 NE1/4 SE1/4 Sec 12 T3N R4W
    ann> ACK 1
    ann< OK

The broker can't read the next document. So cy finds it on the review channel and corrects it, and then ann gets her notice.

    cy > PUBLISH 2027-102 The old Miller place
    cy < OK in_review unknown_word
    cy > REVIEWS
    cy < OK
    cy < REVIEW 2027-102 unknown_word The old Miller place
    cy > CORRECT 2027-102 W2SE4 Sec 12 T3N R4W
    cy < OK corrected
    ann< NOTICE 2 2027-102 farm 1/16 NW1/4 SE1/4 Sec 12 T3N R4W

The last document can't be read either, but it names ann's section, so she's alerted at once. Her alert stays open until cy says where the land is, which turns out to be elsewhere.

    cy > PUBLISH 2027-103 Lot 1 of Sec 12
    cy < OK in_review unknown_word
    cy < REVIEW 2027-103 unknown_word Lot 1 of Sec 12
    ann< ALERT 3 2027-103 farm unknown_word Lot 1 of Sec 12
    ann> PENDING
    ann< OPEN 2027-103 farm
    ann< OK 1
    cy > LOCATE 2027-103 NE1/4 Sec 12 T3N R4W
    cy < OK located
    ann< CLEARED 4 2027-103 farm located

Read [Running it for real](#running-it-for-real) before you rely on it.

## How sure it is

The geometry and the rules for what's saved are proved. Once a description has been parsed, a document matches a parcel exactly when they share some ground, and their overlap is exactly that ground. Publishing the document saves one notice for each such parcel, which only that parcel's reviewer can remove.

Parsing a description is only tested. So are finding the sections that an unreadable text points at, wording and sending the lines, signing in, and recovering from a crash. [The last section](#what-is-proved-and-what-is-only-tested) has the full lists. To check it all yourself, run `stet prove` and `stet test --scripts`.

## The protocol

Each request is one line of UTF-8, of up to 64 KB, and gets one `OK` or `ERR` line. The name of a document or a parcel is one word of up to 128 ASCII characters, and its case matters.

| Who | Request | What it does |
|-|-|-|
| anyone | `AUTH clerk\|reviewer token` | Signs in. It has to be the first line. |
| both | `CHECK description` | Shows how a description is read, and saves nothing. |
| both | `REVIEWS` | Follows the review channel, from its oldest document. |
| reviewer | `WATCH parcel description` | Starts watching a parcel, and alerts it to documents that are still in review, oldest first. |
| reviewer | `UNWATCH parcel` | Stops watching it, and ends its alerts with no line. Its unacknowledged lines stay. |
| reviewer | `PARCELS` | Sends `PARCEL parcel area description` for each, and then `OK count`. |
| reviewer | `PENDING` | Sends `OPEN document parcel` for each alert that hasn't ended, acknowledged or not, and then `OK count`. They go by the document's age, oldest first, and then by parcel name. Any numbered lines that are waiting come first. Ask this before insuring. |
| reviewer | `ACK number` | Acknowledges that one numbered line. |
| clerk | `PUBLISH document description` | Notifies reviewers, or puts the document on the review channel and alerts them. |
| clerk | `CORRECT document description` | Takes a document off the channel, and notifies reviewers of this land. |
| clerk | `LOCATE document description` | Takes it off the channel, and says that it claims land somewhere within this. |
| clerk | `DISMISS document` | Takes it off the channel, and clears its alerts. |

These lines can arrive at any time between replies:

- `NOTICE number document parcel area description` is sent for each parcel that a document overlaps.
- `POSSIBLE number document parcel area description` takes its place if the document was located, and has the land that the parcel shares with the clerk's description.
- `ALERT number document parcel problem words` is sent for each parcel with land in a section that a document in review points at. It isn't a notice, and claims no overlap. The words are as on the review channel.
- `CLEARED number document parcel status` ends an alert whose parcel gets no `NOTICE` or `POSSIBLE` when the document leaves review. The status is `corrected`, `located` or `dismissed`.
- `REVIEW document problem description` goes to those who follow the review channel.

The numbered lines share one series of numbers for each reviewer, and one document's lines go by parcel name. Each is saved, and is sent again on every new connection until it's acknowledged.

`PENDING` makes its list at once, but replies only after every numbered line that was waiting then has been sent on that connection. None has to be acknowledged first, and none is sent twice. Lines that are saved after the list was made come after the reply. So an alert that isn't in the list has already had its ending, and **`OK 0` has to be read together with the lines before it.**

A client that closes just its sending side, as `nc -N` does, is sent all of these that are waiting before the broker closes the connection.

| `ERR` | Meaning |
|-|-|
| `denied`, `unknown_command`, `too_long`, `busy` | The connection is then closed. |
| `forbidden` | That's the other role's request. |
| `bad_id`, `bad_arguments`, `not_found` | A name or a number is wrong. |
| `unreadable problem` | See the problems below. |
| `conflict` | The name is in use for something else, or the document isn't in review. |
| `over_quota` | The reviewer has too many parcels. |
| `try_again` | The change may not have been saved. Any request is safe to repeat. |

## Descriptions

| To name | Write, in any case |
|-|-|
| a half or a quarter | `N1/2`, `N/2`, `N2`, `N½`, `north half`, `S.E. 1/4`, `southeast quarter` |
| a part of a part | `N1/2 SE1/4`, `the N1/2 of the SE1/4`, `(NE1/4 and SW1/4) of the SE1/4` |
| several parts | `NE1/4, NW1/4 and SW1/4` |
| an exception | `SE1/4 except NE1/4 SE1/4`, `SE1/4 less and except the NE1/4 thereof`, `SE1/4 except (N1/2 SE1/4 except the W1/2 thereof)` |
| where it is | `N1/2 of Secs 1 and 2, T3N R4W`, `T3N R4W, Sec 1: N1/2; Sec 2: all` |
| its county and state | `Sec 12 T3N R4W, Adams County, Nebraska`, `Sec 12 T3N R4W, 6th P.M., in the County of Weld, State of Colorado` |
| several tracts | `N1/2 Sec 1; Sec 2; all in T3N R4W, 6th P.M.`, `N1/2 Sec 1, T3N R4W. All of Sec 2, T4N R4W.` |

A semicolon or a sentence's period ends a tract, unless "except" follows. An exception has to lie inside what's left of the land, and leave some of it.

A section with no township of its own takes the next one that's named, and does so across a semicolon too. So section 12 is in T4N in `NE1/4 Sec 11 T3N R4W; SE1/4 Sec 12; SW1/4 Sec 1 T4N R4W`. If no township follows the section, or if its tract names one before it and none after it, the problem is `no_township`, unless the whole description names just one. In a description that begins with a township, each township heads the sections after it instead.

A part with no section of its own may take the one that follows its list, as in `N1/2 and SW1/4 of Sec 12`, or the one that its exception names. It never takes one from beyond the township that follows it. So the SW1/4 has none in `Sec 12 and the SW1/4, T3N R4W, and the NW1/4 of Sec 5`, and nor has the N1/2 in `Sec 36; the N1/2 of T3N R4W, except the NE1/4 of Sec 12`. Both are `no_section`.

An abbreviation's period can end a tract only where it closes a township, after its range, meridian, county or state, so the one in "qtr." never does. It ends the tract when another follows at once, beginning with "the", "all", a fraction or a section. It doesn't end it before a meridian, "except" or punctuation. Before "and" or a county, it's in doubt, as explained below. A township that heads its sections may end in a period, however it's spelled, as in `T3N R4W. Sec 1: N1/2. Sec 2: all.`

A description is read in full or not at all. If not, its problem is one of these.

| Problem | For example |
|-|-|
| `unknown_word` | Lots, metes and bounds, or "containing 80 acres" |
| `bad_fraction`, `bad_section`, `bad_township` | `N1/3`, `NE1/2`, `Sec 37`, or a township with no range |
| `no_section`, `no_township` | A part that doesn't say where it is |
| `bad_grammar` | Words that are missing or out of order |
| `ambiguous` | `NE1/4, SW1/4`, and the other wordings that the broker won't guess at, below |
| `bad_exception` | `SE1/4 except the N1/2`, since the section's north half isn't in the SE1/4 |
| `too_fine` | A side that's halved more than eight times, to under 20 feet |
| `too_complex` | Thousands of parts, or brackets 32 deep |

### Counties and states

A county may follow any township, or its meridian, after a comma, "in" or both. It's written `Adams County`, `County of Weld` or `the County of Weld`, and "Parish" means the same. Its state may follow after a comma, as `Nebraska` or `State of North Dakota`. That's any of the fifty, spelled out, and a state with no county isn't read. The description may then go on as it may after a spelled-out meridian.

Both are ignored. The broker doesn't check that a county exists or lies in its state, never compares counties, and never writes one in the land that it sends.

These names are read, in any case:

- **Any one word** of two or more letters from A to Z, which may have an apostrophe inside it, as `O'Brien` does. It can't be "County", "Parish" or a word that describes land, such as "all", "except", "north" or "Section". A hyphen separates words.
- **Such a word after one of these,** as in `Red Willow` or `St. Louis`: Anne, Bear, Ben, Big, Black, Blue, Bon, Box, Buena, Cape, Cerro, Clear, Contra, Crow, De, Deaf, Deer, Del, Des, Dona, Du, Eau, El, Fall, Fort, Golden, Grays, Hot, Indian, Jeff, Jim, Jo, Judith, Keya, Kit, La, Las, Le, Little, Live, Los, Mc, Mille, New, Nez, Oglala, Otter, Palm, Palo, Pearl, Pend, Pointe, Powder, Presque, Prince, Queen, Red, Rio, Roger, Saint, Sainte, Salt, San, Santa, Scotts, Silver, St., Ste., Sweet, Tom, Twin, Val, Van, Walla or Yellow.
- **One of these names:** Charles City, Charles Mix, East Baton Rouge, East Carroll, East Feliciana, Fond du Lac, Grand Forks, Grand Isle, Grand Traverse, Green Lake, Hood River, Isle of Wight, James City, Jefferson Davis, King and Queen, King George, King William, Lac qui Parle, Lake of the Woods, Lewis and Clark, Miami-Dade, Rock Island, Saint John the Baptist, San Luis Obispo, St. John the Baptist, West Baton Rouge, West Carroll, West Feliciana or White Pine.

An apostrophe anywhere but in a county's name makes a text's problem `unknown_word`, whatever else is wrong with it.

Any other name goes to review. If any words at all could be a name, the broker would drop the ones that matter in `outside Adams County` or `County of Weld and Outlot B`. To have another name read, add it to src/counties.stet.

### Wording that the broker won't guess at

**A comma without "and".** `NE1/4, SW1/4` is `ambiguous`, since the comma could mean "and" or "of". An "and" has to follow such a comma before the list ends or names its section.

**A section under a heading.** `Sec 12: NE1/4 Sec 13` is `ambiguous`, since the part may lie in either section.

**A list that ends in "of the".** `the N1/2 and the SW1/4 of the SE1/4` may or may not put the N1/2 in the SE1/4. The question comes up whenever "the X of" a part, or "the X in" one, comes just after a part that has no "of" and no section of its own, in an exception too. The broker takes that earlier part and X as parts of one square. If they share no ground, the description is `ambiguous`. If they share some, as in `the NE1/4 and the N1/2 of the SE1/4`, they're read as separate parts, so use brackets if you mean otherwise. Without the second "the", it's always `ambiguous`. Here "all of the N1/2" counts as "the N1/2", on either side, and "thereof" counts as an "of". The earlier part may be a group in brackets, and its ground is what its own exceptions leave.

| To mean | Write |
|-|-|
| both in the SE1/4 | `(N1/2 and SW1/4) of the SE1/4 of Sec 12` |
| the section's own N1/2 | `N1/2 and SW1/4 SE1/4 Sec 12`, or `the N1/2 of Sec 12 and the SW1/4 of the SE1/4 of Sec 12` |

**"All in" a half or a quarter.** `the N1/2 of the NE1/4 and the SW1/4, all in the SE1/4` is `ambiguous`, with or without the comma or the last "the", since deeds use the phrase both to nest parts and just to say where they lie. "All in" a section or a township is read.

| To mean | Write |
|-|-|
| parts of the SE1/4 | `(N1/2 NE1/4 and SW1/4) of the SE1/4 of Sec 12` |
| parts that are already named in full | `N1/2 NE1/4 SE1/4 and SW1/4 SE1/4, all in Sec 12` |

**"And" after an abbreviated township's period.** In `the N1/2 of Sec 12, T3N R4W. And the E1/2 of Sec 12`, nobody can tell whether a sentence ended, and the same goes for `P.M. And`. It's read on as one tract, but if that tract has an exception anywhere, it's `ambiguous`. `R4W. And except` raises no such doubt, and is read as `R4W, and except`, after a meridian too, and with any word for "except".

| To mean | Write |
|-|-|
| an exception from one part | `N1/2 Sec 12 T3N R4W; E1/2 Sec 12 T3N R4W, except the NE1/4 NE1/4` |
| an exception from both | `N1/2 Sec 12 T3N R4W and E1/2 Sec 12 T3N R4W, except the NE1/4 NE1/4` |

**A county after an abbreviated township's period.** `R4W. In Adams County, the E1/2 of Sec 12` is treated as `R4W. And the E1/2 of Sec 12` is, after a meridian's period too, and with or without the state. There's no such doubt if "except", an exception in brackets, a closing bracket or the end of the tract follows the county, or if its township heads the sections. Nor is there if a comma comes before the county, as in `R. 4 W., Adams County`, since no sentence ends in a comma.

**A section that only an exception names.** `N1/2 (except the NE1/4 of Sec 1) and SW1/4 of Secs 1 and 2` is `ambiguous`, since the N1/2 would take its exception's section, and the tract also names that section along with others.

| To mean | Write |
|-|-|
| the N1/2 of both | `N1/2 and SW1/4 of Secs 1 and 2, except the NE1/4 of Sec 1` |
| the N1/2 of one | `N1/2 of Sec 1 (except the NE1/4) and SW1/4 of Secs 1 and 2` |

**A section that's named again after a comma.** `N1/2 (except the NE1/4 of Sec 12), Sec 12` is `ambiguous`, since the last words may claim the whole section or just say where the part lies. Name the section once, or write `and all of Sec 12`.

**"Thereof" after another part.** `N1/2 except the NE1/4 and NW1/4 thereof` is `ambiguous`, since "thereof" may or may not cover both quarters. So is a "thereof" that has no single part to refer to, as in `NE1/4 and SW1/4 except the N1/2 thereof`.

**"Thereof" after another exception.** In `Sec 12 except the NE1/4 less the SW1/4 thereof`, "thereof" may mean the section or the NE1/4. An exception that says "thereof" is `ambiguous` when it comes straight after another exception from the same land. It's read if "and", a semicolon or a sentence's period separates them, even before a township, as in `; all in T3N R4W, except`. A comma isn't enough, and nor is an abbreviation's period, as in `R4W. Except`, or the "and" in "less and except" or "save and except". A "thereof" in the later exception's own exception, as in `less the SW1/4 (less the N1/2 thereof)`, doesn't make it ambiguous.

| To mean | Write |
|-|-|
| the NE1/4's SW1/4, which is then claimed | `Sec 12 except (the NE1/4 less the SW1/4 thereof)` |
| the section's SW1/4 | `Sec 12 except the NE1/4, and except the SW1/4 thereof` |

**A comma after a whole section.** In `Sec 12, NE1/4 and SE1/4, Sec 13`, the parts may lie in either section, since tract indexes put the section first. A whole section, or a list of them, is `ambiguous` when just a comma and then a half or a quarter follow it, with or without "the" or its township between. This rule doesn't apply if "all" or "all of" comes before the section, though a comma between parts still needs an "and" later in its list. "All" only counts for the "Sec" or "Secs" just after it, so `all of Sec 11, Sec 12, NE1/4 and SE1/4, Sec 13` is `ambiguous`.

| To mean | Write |
|-|-|
| parts of section 12, and all of 13 | `Sec 12: NE1/4 and SE1/4; Sec 13` |
| all of section 12, and parts of 13 | `all of Sec 12, NE1/4 and SE1/4, Sec 13` |

**A shared "of" in an exception.** `except the N1/2 of the NE1/4 and NW1/4` may except the whole NW1/4, or just its north half. Inside an exception, two things are `ambiguous`:

- A fraction "of" another, with no section of its own, when the next item in its list is one lone half or quarter, with no "thereof".
- A part of a section, with or without "of", when the next item in its list is a whole section, as in `except the N1/2 of Sec 12 and Sec 13`.

Here "in" counts as "of", and a group such as `(N1/2 and SW1/4) of the NE1/4` counts as a fraction of another. An item's own exception in brackets makes no difference, but brackets around the whole of either item leave no "of" to share.

That next item is taken whole if "all of" comes before it, or just "all" for a section. Outside an exception it's always taken whole, since that gives the larger land.

| To except | Write |
|-|-|
| the N1/2 of both quarters | `except the N1/2 of the NE1/4 and the N1/2 of the NW1/4` |
| the whole NW1/4 | `except the N1/2 of the NE1/4 and all of the NW1/4` |
| the N1/2 of both sections | `except the N1/2 of Secs 12 and 13` |
| the whole of section 13 | `except the N1/2 of Sec 12 and all of Sec 13` |

### Wording that's read one way, with no warning

These could mean something else, and don't go to review. `CHECK` shows how any description is read.

| Wording | It's read as | For the other meaning, write |
|-|-|-|
| `the NE1/4 and the N1/2 of the SE1/4` | the section's own NE1/4, and the N1/2 SE1/4 | `(NE1/4 and N1/2) of the SE1/4` |
| `N1/2, NE1/4 and SW1/4` | three parts, though the comma could mean "of" | `N1/2 NE1/4 and SW1/4` |
| `Sec 1; Sec 2; all in T3N R4W, except the NE1/4` | an exception from the last tract alone | `Secs 1 and 2, T3N R4W, except the NE1/4` |
| `Sec 12, all of the NE1/4 and SE1/4, Sec 13`, or `Sec 12, (NE1/4) and SE1/4, Sec 13` | all of section 12, and the east half of 13 | `Sec 12: NE1/4 and SE1/4; Sec 13` |
| `except the N1/2 of the NE1/4 and Sec 13` | an exception of all of section 13 | `except the N1/2 of the NE1/4 of Sec 12 and the N1/2 of Sec 13` |
| `Secs 12 and 13 except the N1/2 of the NE1/4 and Sec 12` | an exception of all of section 12 | `except the N1/2 of the NE1/4 of Sec 12` |
| `except the N1/2 NE1/4 and SE1/4` | an exception of the whole SE1/4 | `except N1/2 NE1/4 and N1/2 SE1/4` |
| `except E1/2, SE1/4 and SW1/4` | an exception of three parts | `except E1/2 SE1/4 and SW1/4` |
| `except the SE1/4 and the S1/2 of the NE1/4` | an exception of the section's own SE1/4 | `except (SE1/4 and S1/2) of the NE1/4` |
| `Secs 12 and 13 except the NE1/4 of Sec 13 and the SE1/4 thereof` | an exception of both sections' SE1/4 | `except the NE1/4 and SE1/4 of Sec 13` |
| `Sec 12 except the S1/2, and the SE1/4 of Sec 12` | the SE1/4 excepted again, and not added back | `Sec 12 except the S1/2; and the SE1/4 of Sec 12` |
| `Sec 12 except the NE1/4, excepting therefrom the SE1/4` | an exception of the section's own SE1/4 | `Sec 12 except (the NE1/4 less the SE1/4 thereof)` |
| `Sec 11 T3N R4W, and Sec 12, and Sec 1 T4N R4W` | section 12 of T4N | `Secs 11 and 12 T3N R4W, and Sec 1 T4N R4W` |

Unlike `Sec 12, (NE1/4) and SE1/4, Sec 13`, a list whose only "and" is inside the brackets, as in `Sec 12, (NE1/4 and SE1/4), Sec 13`, is `ambiguous`.

## What a text in review points at

A text that can't be read is still searched for section numbers, townships and ranges, wherever they stand and whatever surrounds them. It points at every section whose number, township and range are each among those that it names. Where it names none of one kind, any will do. If it names nothing at all, it points nowhere.

| These count | For example |
|-|-|
| any spelling that's read in a description | `Sec. 12`, `T3N-R4W`, `Twp 3 N` |
| numbers in words, up to ninety-nine | `Township Three (3) North`. If the two disagree, both count. |
| `No.` before a number | `Section No. 12` |
| lists and runs | `Ranges 4 and 5 West`, `Secs 13 through 15`, and the same with "thru", "to" or a hyphen |
| lists with remarks | `Sections 11 (S1/2) and 12`, `Sections 1 through 6, both inclusive, and 12`, and the same with "all inclusive" |
| the short form | `12-3N-4W`, `Sec 12-3N-4W` |
| a township or range with no direction, both ways | `T3` is T3N and T3S. So is `T3 N1/2`, whose N may be the fraction's. |

Section numbers outside 1 to 36 don't count, and nor does a township or range 0. In doubt, the broker prefers an extra alert, so `Sec 12, 20 acres` names sections 12 and 20. A name that may be something else, such as `1-5-20` or `said section, 20 rods`, adds to what the rest of the text points at, and never rules anything out.

**A remark in brackets never ends a list.** A text that has one is searched with it and without it, and points at all that either search finds. So its own numbers count, and its names rule nothing out: `Townships 3 (except Sec 16) and 4 North` points at every section of both. Brackets in a list are a remark unless they hold just one number. Those at its end are one too, unless they hold only names and numbers, as in `Sec 12 (in T3N R4W)`.

**Several numbers share the direction after them only if no other word or number follows it,** since it may begin a street's name. Otherwise they all count both ways, as in `Range 4, 210 East Main Street` or `Ranges 4 and 5 East Adams County`. Punctuation, "of", "in", a word that joins a list or a run, and a name such as `Range 4` aren't other words. A direction's own period is taken for an abbreviation's, unless it's "North" or "South". And a direction in brackets is never shared with a number before them.

**No alert doesn't mean no claim.** The rule has these limits:

- Land that's only named by its lot, its owner or its bounds points nowhere.
- Names aren't paired up, and parts and exceptions are ignored. `Sec 1 T3N R4W and Sec 2 T4N R5W` points at eight sections.
- A stray name rules out others of its kind. `Lot 1 of Sec 12, zoned R-1` points only at range 1, and `Sec 12 T3N R4W, and all of T4N R4W` only at section 12 of each township. The same goes for `under Section 5 of the lease`, and both `Lincoln Township 40 acres` and `isn't 40 acres` name township 40.
- A number has to follow its word, or be in a list that does, or in a short form. So the 13 is missed in `the N1/2 of Sec 12 and the S1/2 of 13`, in `the 13th section`, and after a misspelled word. A hundred or more is only found in digits. "Tps.", "Rs.", "Town" and `S12` aren't known.
- Other words end a list, unless they're in a pair of brackets. So the 12 is missed in `Sections 11, in part, and 12`, and in `Sections 11 (S1/2 and 12`.
- A run with a hyphen only has its ends if they don't have the same direction, as in `Townships 2S-4N`, `R2E-R6W` or `R3W-5`. And `Sec 10, T3N R4W, through Sec 14` isn't a run, since a township comes between its ends.
- A short form can't list its townships, so T4N is missed in `12-3N and 4N-4W`. A list before one only counts if its township has a direction, so the 12 is missed in `12 and 13-3-4`.
- A direction straight after a lone number is always its own, so `Range 4 East Main Street` is only in the east.

## Running it for real

Make each token from 16 random bytes. To have several clerks or reviewers, put commas between them, as in `ann:TOKEN,bo:TOKEN`. There's no TLS, so keep the broker on a trusted network or behind a tunnel.

One broker covers one principal meridian. A meridian's name is read and ignored, as a county's is, so townships with the same numbers always match. Run a separate broker for each meridian.

**Unacknowledged notices can fill the broker's memory.** They have no quota, since none may be dropped. Each holds a copy of its parcel, so a reviewer who watches the most that's allowed and never acknowledges can use 8 MB for every document. Once memory is full, no document can be published until notices are acknowledged, so watch the broker's memory, and see that every reviewer's client sends `ACK`. Alerts have no quota either. Each is small, but a text that only says `Sec 12` alerts every parcel in any section 12, and its alerts stay open until a clerk deals with it.

Saved parcels, documents and notices keep their land and status, even if their words would be read another way today. So a document that went to review before counties were read stays there until a clerk deals with it.

Data from before there were alerts still loads. Its documents in review alert only new watches, so `PENDING` doesn't list them for a parcel that was already watched. They're searched by today's rules, where a later document keeps the sections that it pointed at when it was published. Back the folder up first, since an older broker won't start on data that this one has written.

## What is proved and what is only tested

The proofs cover the calls that return. They don't rule out a panic, which ends that connection, and they take the library's store on trust. Writing land to disk and loading it again is only tested.

It's proved that every change leaves documents with different numbers, and each open alert with a watched parcel and a document in review. The rules on how alerts end and on the review channel rely on that, and it isn't checked when the data is loaded.

**Proved, of land:**
- A parcel and a document match exactly when some ground is inside both, so an edge or a corner isn't enough. Their overlap is all of the ground that they share, and no other.
- The same ground is the same land however it was put together, and matches the same parcels.
- In a description that's accepted, a list covers just the ground of its parts, and an exception takes away just its own.
- In a description that's accepted, every exception lies inside what's left of its land and leaves some of it, however many there are and however deep in brackets. The check on an exception refuses nothing else.
- An area counts each of the smallest squares that's covered once, and is in lowest terms.

These stop at the parser. What a bracket, an exception or a "thereof" applies to, which sections it's in, and which descriptions are accepted, are only tested.

**Proved, of what's saved:**
- Publishing a new, readable document, or correcting or locating one in review, adds one `NOTICE` or `POSSIBLE` for each watched parcel that it overlaps, and no other. Nothing else adds one.
- A new document that was found unreadable is saved as in review, and stays there until a clerk corrects, locates or dismisses it.
- A parcel gets one alert for each document in review that points at one of its sections, in the same change that saves the later of the two, and at no other time. So there's none if both were saved before the broker had alerts. Which sections a text points at is only tested.
- An alert stays open until its parcel is unwatched or its document leaves review. When the document leaves, the alert gets exactly one ending. `CLEARED` only ever ends an open alert, on a parcel that shares no ground with the clerk's land.
- One document's lines go by parcel name, and a new watch's alerts go oldest first.
- Publishing a document's name again changes nothing. A document is never forgotten or reworded, and its review ends only once, which is also checked on every change.
- Only a clerk's request changes a document. Only its own reviewer's `WATCH` or `UNWATCH` changes a parcel, and only its own reviewer's `ACK` of its number removes a numbered line.
- A command that succeeds has saved what it was asked to.

These begin with a request that has been parsed, from a user who has signed in. That a command gets as far as saving, and that the store then accepts it, is only tested.

**Proved, of what's read back:**
- A reviewer's next numbered line is their own, and passes over none that's waiting. A `NOTICE` or `POSSIBLE` has exactly the ground that the document's land shares with the parcel as it was watched then. An `ALERT` has the document's words, and `CLEARED` its status.
- A reviewer's list of open alerts has each of theirs once, in order, and no other.
- Once a connection has been told the last line that's due before a reply, it takes the waiting lines in order up to that one, and none beyond it.
- Going from one document on the review channel to the next passes over none that's in review.
- A reviewer's parcels, their open alerts, their lines and those lines' numbers, the review channel, and whether a change is refused don't depend on any other reviewer's parcels, alerts or lines.

These stop before the lines are worded and sent, and say nothing of timing. Memory and disk are shared, so anyone can get `ERR try_again` once others have filled them. Four things that these rules rely on are only tested:
- `PARCELS` and `PENDING` ask for the list of the reviewer who signed in.
- `PENDING` tells its connection the last line as of its list, and replies only when none up to that one is left.
- A connection starts from its oldest line and the oldest document in review, keeps its place, and goes on to the last.
- A quota counts only its own reviewer's parcels.

**Only tested:**

| What | How |
|-|-|
| Parsing descriptions | Examples, jumbles of words, and drafted descriptions whose exceptions, brackets and "thereof" are worked out apart from the reader |
| Which wordings are `ambiguous` | Combinations of each wording and its surroundings, which have to go to review or give the same land as a plainer wording |
| Ignoring counties and states | Every listed name and state, words that mustn't pass for a name, and drafted and jumbled descriptions, whose land mustn't change when counties are added |
| Which sections a text points at | Examples, lists of names, names amid jumbles of words, lists that mustn't lose a name to a remark or an address, and drafted descriptions, which have to point at all of their own land |
| Writing them | What's written reads back as the same land |
| The replies, and which clients are sent each line | A plain model, with every kind of change, three townships and all eight halvings, before and after a power failure |
| That those lines leak nothing | The same requests with and without another reviewer's, and quotas that are filled to the last square |
| Signing in, crashes and races | Examples, and simulated faults |
| The largest requests, many full quotas, 10,000 parcels with 10,000 documents in review, `PENDING` behind 200,000 lines, and clients that stop sending | Scripts that drive the built program |
