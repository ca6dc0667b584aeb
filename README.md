# triage

Steps through a build's errors, and saves rules for the ones to ignore.
