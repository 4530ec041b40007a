# Notes

## Open questions
- **How closely must an alignment hold?** SPEC.md doesn't say. It's 1 ms unless the editor gives
  `--tolerance`. That's strict: sound takes 3 ms to travel a metre, so two speakers at different
  distances from the two microphones can cause a refusal until the tolerance is raised.
- **What if the recording ends in a long silence?** Nothing there can show that the alignment still
  holds. If the first or last fifth of the shared time has no trustworthy window, it's refused.

## Rules that must always hold
1. Silence, or a sound that matches in several places as a steady tone does, is never evidence.
2. Tracks are never aligned on too few trustworthy windows.
3. A drift beyond my limit is never accepted.
4. An accepted alignment holds at the end of the recording as well as at the start.
5. A refusal tells me why, and writes no track.
6. My recordings are never overwritten, and I never get half an aligned track.
