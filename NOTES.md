# Notes

## Open questions about the spec
- **May a deleted file come back?** The card can lose every write of a deletion, and is then byte for byte the card that it was before. So I count a deletion as a write that a crash may lose: the file may come back as itself, perhaps with holes or cut short. Its bytes never show up in a later file of the same name, and that file's handle never opens it.
- **How many directories?** The spec only has files created, appended to, read and deleted. So a card has one directory, and `/` is an ordinary character in a name.

## Rules that must always hold
1. Without a crash, what I read is what I wrote.
2. A read never gives me a torn block. What's missing is reported as a hole.
3. A read never gives me another file's data, even that of a deleted file with the same name.
4. No block is ever accepted by two files.
5. After a crash I can read my files straight away, without waiting for a scan of the card.
6. What was on the card at power-up survives every later crash, unless I delete it.
