# Notes

## Open questions
- Should a garden outlive the program? SPEC.md doesn't mention saving, so nothing is saved, and
  quitting asks first.
- Does a patch that exactly breaks even "repay" its cost? Here it does, so the bird stays.

## What must always hold
1. A bird defends a patch only while the nectar that it can drink there repays the cost of chasing
   intruders.
2. Every seed gets exactly one copy of each gene from each parent.
3. Every seed's pollen traveled on recorded visits, and the bird that a family tree names is the one
   that flew from the father straight to the mother.
4. A defended patch is private: no other bird drinks there, or brings pollen in.
5. The birds do what the forecast showed, so I get the crosses that I arranged.
6. A seed grows only once, and nothing that I move is lost or ends up on top of something else.
7. The long violet flower doesn't exist at the start, and is never out of reach for good.
