# Atelier Drawing Progression

An HTTP service where a painting atelier's instructors pass students from stage to stage.
SPEC.md is the brief, and NOTES.md has the rules.
