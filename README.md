# Whose Ore Is This

A UDP server that traces a sample taken anywhere in a processing plant back to the truckloads of ore that it probably came from.
