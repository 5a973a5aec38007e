// Signal-to-noise ratios as whole numbers. All that follows a simulation counts and adds these, so
// none of it depends on the order of the histories.

// An SNR in hundredths of a decibel, rounded down. The ends of the range stand for anything beyond
// them. A rate's need, with its margin, is always above `lowest` and at most `highest`.
pub type Level = i32 where lowest <= it <= highest

pub const lowest = -2000
pub const highest = 5000

// A level is this multiple of the natural logarithm of an SNR.
pub const levels_per_neper = F32(1000.0 / (10.0).ln())

// A signal this faint is over 80 dB below an amplifier's noise, and is treated as gone. Otherwise a
// dying wavelength would pass through subnormal floats, which are many times slower.
pub const faintest_mw = F32(1e-15)
