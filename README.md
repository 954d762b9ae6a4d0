# coinflip

An invented processor for stochastic computing, where a number is the fraction of ones in a long stream of bits.
