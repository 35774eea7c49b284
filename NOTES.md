# Notes

## Rules that must always hold
1. No appointment disappears. Each one is kept, moved or listed as unplaced.
2. Nobody is asked to come during a prayer break, or while the office is closed.
3. There are never more visitors at once than staffed counters.
4. Until the dates are confirmed, a replacement time works whichever dates are announced.
5. Nobody is moved from a time that still works.
6. A replacement time that has been given out doesn't change when the dates are announced.
7. There's no final schedule and no notice until both dates are confirmed. Then every visitor who is
   moved or unplaced gets a notice.
