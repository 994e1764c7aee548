# Meeting Room Spare Swaps
An HTTP service that recognizes which room position a replacement device has filled, and translates
the room's settings to the new model. SPEC.md has the brief, and NOTES.md has the rules.
