# Reviews

## 2027-01-08, of commit 2e6cf16

### What I tried
I read the code and its claims, and drove the built broker over TCP.

- About 100 awkward descriptions, and 70 unreadable texts that should or shouldn't alert a parcel. The bugs and most of the gaps below came from these.
- 4,000 random descriptions, whose written land all read back the same. In 3,319 jumbles that were read both with and without a county, the land never differed.
- A wrong token, the other role's requests, another reviewer's parcel, control characters, bad UTF-8, lines on both sides of 64 KB, and a `PUBLISH` that was cut off before its newline, which saved nothing.
- Three clerks racing to publish and settle the same documents, which were each announced once, and then `kill -9` and a restart, which lost nothing. The broker refuses a data folder that's in use, and a journal that's cut in half.
- The most intricate shapes, 64 KB of repeated words, and a document of 15,120 sections over 10,000 parcels, whose notices all arrived in 5 s.

I didn't try a full disk, or data from before there were alerts.

### Bugs
In both, ann has sent `WATCH farm SE1/4 Sec 12 T3N R4W`.

**1. A remark inside a list of sections hides the sections after it, so their reviewers get no alert.**

- Input: `PUBLISH d1 Sections 11 (S1/2) and 12 (SE1/4), T3N R4W`.
- Right answer: `OK in_review unknown_word`, and an `ALERT` for farm. README.md says that section numbers are found "whatever surrounds them", and that a number counts if it's "in a list" that follows its word, as this 12 is. Rule 11 of NOTES.md then promises the alert.
- What it did: the document went to review, ann got no line, and her `PENDING` gave `OK 0`, though the document claims all of her parcel. A later watch of the same land got no alert either. A parcel in section 11 did.
- These miss farm too: `Sections 11 (except the NE1/4) and 12, T3N R4W`, `Sections 11 (40 acres) and 12 (160 acres), T3N R4W` and `Sections 1 through 6, both inclusive, and 12, T3N R4W`. Without "both", the last one alerts it.

**2. After a tract's number and a colon, the first section of a short form's list is missed.** This wording is rarer.

- Input: `PUBLISH d2 Tract 1: 12 and 13-3N-4W`.
- Right answer: an `ALERT` for farm. README.md counts lists and the short form, and prefers an extra alert when in doubt. `Tract 1, 12 and 13-3N-4W` and `Tract A: 12 and 13-3N-4W` both alert it.
- What it did: `OK in_review unknown_word`, with no line for ann and nothing in her `PENDING`. A parcel in section 13 was alerted.

### For the owner to decide
These follow README.md or NOTES.md, or could fairly be meant, but each can hurt a reviewer. I saw each one, with the same parcel.

**Should these go to review?** Each gets `OK published` and sends ann nothing, though it may claim her land. A document that was read can't be corrected, so nobody looks at it again.

| Description | How it's read |
|-|-|
| `Secs 12 and 13, T3N R4W, except the NE1/4 of Sec 13 and the SE1/4 thereof` | "Thereof" means both sections, and not just the section 13 before it. README.md's table of such wordings doesn't have this one. |
| `S1/2 Sec 12 T3N R4W. In Adams County, the E1/2 of Sec 12 T3N R4W, except the SE1/4` | The two sentences are one tract, so the exception cuts the S1/2 too. Without "In Adams County,", ann gets her notice. Only NOTES.md mentions this. |
| `Sec 12, T3N R4W, except the N1/2 NE1/4 and SE1/4` | The whole SE1/4 is excepted. With "N1/2 of the NE1/4", such a list is `ambiguous`. |
| `Sec 12 T3N R4W except E1/2, SE1/4 and SW1/4` | The comma means "and". If it means "of", half of farm is claimed. |
| `Sec 12, T3N R4W, except the SE1/4 and the S1/2 of the NE1/4` | The section's own SE1/4 is excepted, and not the NE1/4's. |
| `Secs 12 and 13 T3N R4W except the N1/2 of the NE1/4 and Sec 12` | All of section 12 is excepted. |

**Should these alert more widely?** Each goes to review and alerts nobody in section 12, so `PENDING` looks clear until a clerk deals with it.

| Text | Why |
|-|-|
| `Lot 1 of Section 12, Lincoln Township (40 acres)` | It's taken to name township 40, which rules out the others. |
| `Lot 1, T3N R4W, under Section 5 of the lease` | The lease's section rules out the others. |
| `Sec 1 T4N R4W, and all of T3N R4W` | Only section 1 of the whole township counts. |
| `the N1/2 of Sec 11 and the S1/2 of 12, T3N R4W` | The 12 doesn't follow its word. |
| `Sec 12, Tps. 2 and 3 N., R. 4 W., and Sec 1, T. 4 N., R. 4 W.` | "Tps." isn't known, so only T4N counts. "Rs.", "Town" and "S12" are missed in the same way. |
| `The old Miller place` | It points nowhere. |

**Should a reviewer who never acknowledges be limited?** With one who watched a full quota, 20 one-section documents took the broker from 29 MB to 180 MB. README.md warns that this can stop all publishing.
