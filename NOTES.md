# Notes

## Open questions
- **Should the list of reachable fields allow for the wind?** SPEC.md says "a still-air glide", so it
  doesn't, and a headwind can leave a pilot short of a listed field. Each field is shown with the
  height to spare, for the pilot to judge.
- **Does a launch count as gaining energy?** A flight is taken to begin where the tow ends, and there
  is no tow for a glider that's in the air.
- **Should anything outlast a connection?** SPEC.md names no accounts or records, so nothing does.

## Rules that must always hold
1. My glider gains energy only from rising air. No command or change of speed gives me any.
2. A field is listed as reachable only if a still-air glide clears all the ground on the way. If I
   head for it in still air, I get there.
3. Storks know only what they feel and see. They can't read the map of the rising air, and nor can I.
4. Rising air comes only from sun-warmed fields. It leans with the wind, and dies under a cloud's
   shadow.
5. Nobody flies through a hill.
6. Nobody else can steer my glider or hold up the sky, however slow or rude their client is.
