#!/usr/bin/env node
import { findMisfits } from "./support/fit.mjs"
import { checkInChromium } from "./support/tab.mjs"

await checkInChromium(tab => findMisfits(tab, { isTouch: true }))
