# Notes

## Open questions about the spec
- **Does "unchanged" include the transmission sequence number?** We take it that it does. The
  procedure numbers each circuit on its own, so a peer that checks the numbers will see gaps.
- **Should a message with a wrong length be rescued if it has its start and its end?** We drop it,
  since a wrong length looks just the same as text that was lost on the way.
- **Does a correction "always" get through to a peer that stays down?** Memory is finite. Corrections
  and amendments have room of their own in a peer's outbox, and miss it only when that's full too.

## Rules that must always hold
1. A peer is sent only whole bulletins, byte for byte as they came: never a fragment, and never two
   run together.
2. A wrong or garbled length costs only its own message. The sound ones after it are still forwarded.
3. A peer isn't sent a bulletin again while the switch remembers it, whatever its sequence number.
4. A bulletin with a new heading or a new text is never dropped as a repeat, so a new correction or
   amendment gets through.
5. A bulletin goes to just the peers whose patterns ask for it, and a correction goes wherever its
   original does.
6. A slow or absent peer holds up nobody else, and gets what's waiting for it in order.
