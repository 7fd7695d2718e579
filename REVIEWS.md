# Reviews

## 2027-01-08, of commit 2e6cf16

### What I tried
I read the code and its claims, and drove the built broker over TCP.

- About 100 awkward descriptions, and 70 unreadable texts that should or shouldn't alert a parcel. The bugs and most of the gaps below came from these.
- 4,000 random descriptions, whose written land all read back the same. In 3,319 jumbles that were read both with and without a county, the land never differed.
- A wrong token, the other role's requests, another reviewer's parcel, control characters, bad UTF-8, lines on both sides of 64 KB, and a `PUBLISH` that was cut off before its newline, which saved nothing.
- Three clerks racing to publish and settle the same documents, which were each announced once, and then `kill -9` and a restart, which lost nothing. The broker refuses a data folder that's in use, and a journal that's cut in half.
- The most intricate shapes, 64 KB of repeated words, and a document of 15,120 sections over 10,000 parcels, whose notices all arrived in 5 s.

I didn't try a full disk, or data from before there were alerts.

### Bugs
In both, ann has sent `WATCH farm SE1/4 Sec 12 T3N R4W`.

**1. A remark inside a list of sections hides the sections after it, so their reviewers get no alert.**

- Input: `PUBLISH d1 Sections 11 (S1/2) and 12 (SE1/4), T3N R4W`.
- Right answer: `OK in_review unknown_word`, and an `ALERT` for farm. README.md says that section numbers are found "whatever surrounds them", and that a number counts if it's "in a list" that follows its word, as this 12 is. Rule 11 of NOTES.md then promises the alert.
- What it did: the document went to review, ann got no line, and her `PENDING` gave `OK 0`, though the document claims all of her parcel. A later watch of the same land got no alert either. A parcel in section 11 did.
- These miss farm too: `Sections 11 (except the NE1/4) and 12, T3N R4W`, `Sections 11 (40 acres) and 12 (160 acres), T3N R4W` and `Sections 1 through 6, both inclusive, and 12, T3N R4W`. Without "both", the last one alerts it.

**2. After a tract's number and a colon, the first section of a short form's list is missed.** This wording is rarer.

- Input: `PUBLISH d2 Tract 1: 12 and 13-3N-4W`.
- Right answer: an `ALERT` for farm. README.md counts lists and the short form, and prefers an extra alert when in doubt. `Tract 1, 12 and 13-3N-4W` and `Tract A: 12 and 13-3N-4W` both alert it.
- What it did: `OK in_review unknown_word`, with no line for ann and nothing in her `PENDING`. A parcel in section 13 was alerted.

### For the owner to decide
These follow README.md or NOTES.md, or could fairly be meant, but each can hurt a reviewer. I saw each one, with the same parcel.

**Should these go to review?** Each gets `OK published` and sends ann nothing, though it may claim her land. A document that was read can't be corrected, so nobody looks at it again.

| Description | How it's read |
|-|-|
| `Secs 12 and 13, T3N R4W, except the NE1/4 of Sec 13 and the SE1/4 thereof` | "Thereof" means both sections, and not just the section 13 before it. README.md's table of such wordings doesn't have this one. |
| `S1/2 Sec 12 T3N R4W. In Adams County, the E1/2 of Sec 12 T3N R4W, except the SE1/4` | The two sentences are one tract, so the exception cuts the S1/2 too. Without "In Adams County,", ann gets her notice. Only NOTES.md mentions this. |
| `Sec 12, T3N R4W, except the N1/2 NE1/4 and SE1/4` | The whole SE1/4 is excepted. With "N1/2 of the NE1/4", such a list is `ambiguous`. |
| `Sec 12 T3N R4W except E1/2, SE1/4 and SW1/4` | The comma means "and". If it means "of", half of farm is claimed. |
| `Sec 12, T3N R4W, except the SE1/4 and the S1/2 of the NE1/4` | The section's own SE1/4 is excepted, and not the NE1/4's. |
| `Secs 12 and 13 T3N R4W except the N1/2 of the NE1/4 and Sec 12` | All of section 12 is excepted. |

**Should these alert more widely?** Each goes to review and alerts nobody in section 12, so `PENDING` looks clear until a clerk deals with it.

| Text | Why |
|-|-|
| `Lot 1 of Section 12, Lincoln Township (40 acres)` | It's taken to name township 40, which rules out the others. |
| `Lot 1, T3N R4W, under Section 5 of the lease` | The lease's section rules out the others. |
| `Sec 1 T4N R4W, and all of T3N R4W` | Only section 1 of the whole township counts. |
| `the N1/2 of Sec 11 and the S1/2 of 12, T3N R4W` | The 12 doesn't follow its word. |
| `Sec 12, Tps. 2 and 3 N., R. 4 W., and Sec 1, T. 4 N., R. 4 W.` | "Tps." isn't known, so only T4N counts. "Rs.", "Town" and "S12" are missed in the same way. |
| `The old Miller place` | It points nowhere. |

**Should a reviewer who never acknowledges be limited?** With one who watched a full quota, 20 one-section documents took the broker from 29 MB to 180 MB. README.md warns that this can stop all publishing.

## 2027-01-08, second review, of commit b290818

The code hasn't changed since the review above, so its bugs and questions still stand.

### What I tried
I read the code, and drove the built broker over TCP where that review hadn't. The findings all came from the last two of these.

- Data that was saved by a build from before alerts (7bea577). Its notices and numbers were kept, and its documents in review alerted new watches and could be corrected, located and dismissed. The old build then refused the folder, and did it no harm.
- Full memory, under `STET_MEMORY`, and failing writes, under a limit on file size, which stood in for a full disk. Nothing that was confirmed was lost, `ACK` still worked, and publishing resumed once there was room.
- Eight stops, by `kill -9` and SIGTERM in turn, while four clerk connections published and corrected 140,000 documents, one reviewer acknowledged and another never read. The first reviewer had no line lost, repeated under a new number, or sent again after its `ACK`. The data folder was reached through a link.
- A data folder that was deleted or replaced while in use, which gave `ERR try_again`, and a request that was split in mid-character around a notice.
- 60,000 drafted descriptions, each with its township spelled five ways. Among the 13,296 that were read, the land never differed.
- New watches against 10,000 documents in review that each name two townships and two ranges. A small one took 6 ms, and one of 14,400 sections took under a second.
- `PENDING` from a reviewer who has a backlog.
- About 140 more texts, mostly runs, short forms, and townships in unusual places.

### Bugs
In each, ann has sent `WATCH farm SE1/4 Sec 12 T3N R4W`. None of the wordings is common.

**1. "All of" or "the N1/2 of" a township is published as that part of one section, if an exception names the section.** Reviewers get wrong notices or none, and the document can't be corrected.

- Input: `PUBLISH d1 Sec 36; the N1/2 of T3N R4W, except the NE1/4 of Sec 12`.
- Right answer: `OK in_review no_section`, as it is without the exception, and an `ALERT` for farm. The north half of a township is sections 1 to 18, so all of farm is claimed. NOTES.md says that "a part never takes its section from beyond the township that follows it".
- What it did: `OK published`, with no line for ann. `CHECK` gives `5/4 NW1/4 Sec 12 T3N R4W; Sec 36 T3N R4W`. `Sec 36 and the N1/2 of T3N R4W (except the NE1/4 of Sec 12)` does the same.
- It can also give a notice for excepted land, against rule 2. `Sec 11; Sec 12; all of T3N R4W, except the SE1/4 of Sec 12` is read as the whole of sections 11 and 12, and ann gets a notice. With "all in", she gets none.
- It can move a part to another township. In `Sec 11; the SE1/4, T3N R4W, except the N1/2 SE1/4 of Sec 12, T4N R4W`, the SE1/4 is put in section 12 of T4N.

**2. A run with a hyphen loses the townships or ranges between its ends, unless the ends have the same direction.**

- Input: `PUBLISH d2 Oil and gas in Section 12, Townships 2S-4N, Range 4 West`.
- Right answer: an `ALERT` for farm. README.md counts a run with a hyphen the same as one with "through" or "to", and NOTES.md says that runs of townships and ranges count as runs of sections do.
- What it did: `OK in_review unknown_word`, with no line for ann. `2S to 4N` and `1N-4N` both alert her.
- `Oil and gas in T3N, R2E-R6W` and `Oil and gas in T3N, R3W-5` miss farm too. With "through" or "to", they alert it.

**3. A range with no direction takes one from a street address after it.**

- Input: `PUBLISH d3 Lot 1, Section 12, Township 3, Range 4 (210 East Main Street)`.
- Right answer: an `ALERT` for farm. README.md says that a range with no direction counts both ways, whatever surrounds it.
- What it did: `OK in_review unknown_word`, with no line for ann. It's the same with a comma, a semicolon or a sentence's period before the address. With `210 Main Street` or `at 210 East Main Street`, she's alerted.

### For the owner to decide
I saw each of these, with the same parcel.

**Should `PENDING` wait for the lines that are still to be sent?** README.md says to ask it before insuring, but its `OK 0` can come ahead of a notice. While ann was offline, cy sent `PUBLISH d1 Lot 1 of Sec 12 T3N R4W` and `CORRECT d1 SE1/4 Sec 12 T3N R4W`. She then sent `AUTH` and `PENDING` together, and got `ALERT 1`, `OK 0` and only then `NOTICE 2`, for all of farm. A client that stops at the reply would take the alert to have ended with no claim. Nothing marks the end of a backlog on a connection that stays open.

**Should these go to review?** Each gets `OK published` and sends ann nothing, though it may claim her land.

| Description | How it's read |
|-|-|
| `All of Sec 12 T3N R4W except the S1/2, and the SE1/4 of Sec 12 T3N R4W` | The SE1/4 is excepted again, though it's more likely being added back. With "and except the SE1/4", it's a `bad_exception`. |
| `All of Sec 12 T3N R4W except the NE1/4, excepting therefrom the SE1/4` | The section's own SE1/4 is excepted, and not the NE1/4's. With "thereof" for "therefrom", it's `ambiguous`. |
| `Sec 11 T3N R4W, and Sec 12, and Sec 1 T4N R4W` | Section 12 is in T4N. With a semicolon for the second "and", it's `no_township`. |

**Should these alert more widely?** Each goes to review, and doesn't alert farm.

| Text | Why |
|-|-|
| `SE1/4 of 12 and 13-3-4`, or `13-3-4W` | A list before a short form only counts if the township has its direction. |
| `SE1/4 of 12-3N and 4N-4W` | A short form may list its ranges, but not its townships. |
| `Sec 10, T3N R4W, through Sec 14, T3N R4W` | It isn't taken for a run, since a township comes between its ends. |
| `Lot 1 of Section 12, which isn't 40 acres` | The "t" of "isn't" names township 40, which rules out the others. |
