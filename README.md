# New Hire Plan Adjuster
A library for a Go personnel service, which plans and adjusts a new hire's onboarding tasks.
