#!/usr/bin/env node
import { findUnreadable } from "./support/contrast.mjs"
import { checkInChromium } from "./support/tab.mjs"

await checkInChromium(tab => findUnreadable(tab, "dark"))
