# Notes

## Open questions
SPEC.md is a short brief. These are the answers that the program gives for now.
- **When is a line at risk?** When exactly one household keeps it alive. Two or more make it safe, and with none it's lost.
- **Which names clash?** Different names within one line. The same name on two lines isn't a clash, since two plants from a nursery may well be one variety.
- **Who wins when experts disagree?** Nobody. The line has no identification, and is flagged, until they agree.
- **Who may join, and who is an expert?** An organizer decides both. Every member sees every plant, and every household's contact.

## Rules that must always hold
A *line* is a plant and all of its copies: whatever is joined to it by cuttings and divisions alone.
1. A replacement is the same plant as the one I lost: only cuttings and divisions lie between them.
2. If somebody can spare a piece of a living copy, I'm told, even if every plant between ours has died. I'm never sent after a dead plant, or one that can't be spared.
3. An expert's identification reaches every copy, and never crosses a sowing in either direction.
4. Copies that go by different names are flagged, and no name wins silently.
5. A line's safety is counted in households. Ten pots on one balcony are one keeper.
6. A suggested keeper has room, and doesn't keep the line already.
7. Only my household changes the record of my plants, and only an expert identifies one.
