# Notes

## Open questions
- **Must every bike go out if there's a dock for it?** Taken as no. A bike stays in the depot unless it lowers the expected disappointments, since a station that's too full turns returning riders away.
- **Is finding no dock as bad as finding no bike?** Taken as yes. Each counts as one disappointment.
- **Does a disappointed rider try the next station?** Taken as no. The figures don't say which stations are near each other, so each is followed alone, and a rider who's turned away leaves its stock as it was.

## Rules that must always hold
1. A station never holds fewer than zero bikes or more than its working docks.
2. Bikes assigned plus bikes left in the depot equal the fleet.
3. Moving one bike between stations can never improve the recommended division under the given figures.
4. No other division of the fleet disappoints fewer riders, and no bike leaves the depot for nothing.
5. A curve gives exactly the expected riders who find no bike and no free dock, for every starting stock.
6. Figures that are impossible, missing or given twice are refused, and never turned into a plan.
