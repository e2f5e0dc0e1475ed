# gains

Works out how to feed an ambisonic piece to an irregular set of loudspeakers. SPEC.md has the brief.
