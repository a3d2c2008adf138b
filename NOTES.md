# Notes

## Open questions about the spec
- Is a tank that's exactly brim-full overflowing? We say no, so a round volume at the brim is marked.
- Can air be trapped, or liquid held back behind an obstruction? We assume that the tank is vented
  and that the liquid finds one level throughout.

## Rules that must always hold
1. When the wet line is at a mark, the tank holds what the mark says.
2. Every marked volume is a whole multiple of my step, and the volumes rise along the stick.
3. There's no mark where the stick would be dry or the opening would overflow, and no round volume
   between those two is missing.
4. Once the strips are joined, every mark is at its true distance from the tip, across every joint.
5. The section shows the liquid that the stick can't detect, and says how much it is.
6. A description that makes no sense is refused with the reason, and never becomes a wrong stick.
