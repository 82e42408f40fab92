#!/usr/bin/env node
// Forced colors add borders, which take room. They're the same in the light theme and the dark.
import { findMisfits } from "./support/fit.mjs"
import { checkInChromium } from "./support/tab.mjs"

await checkInChromium(tab => findMisfits(tab, { theme: "light" }))
