# Notes

## Open questions
- SPEC.md gives no dimensions, speeds or file formats. The machine in src/machine.stet is made up, with sizes that are usual for a cross-belt sorter. Are they close to the marketplace's?
- SPEC.md speaks of missed sensors, and not of lost commands. So a carrier that's in range of a transmitter always hears it. If orders can be lost, two carriers can only be sure to fire together with a wire between them.

## Rules that must always hold
1. No carrier is reserved for two parcels.
2. A long parcel gets two adjacent carriers, and they fire together.
3. A parcel is never discharged to a customer chute that's full.
4. A parcel is never discharged to a customer chute unless the driver is sure that it belongs there.
5. Every parcel that's admitted is accounted for exactly once, as delivered or as rejected.
6. A parcel lands on the carriers and in the chute that it was aimed at, whatever the speed does and whichever readings are missed.
7. A carrier is commanded only as it passes a transmitter.
