// Writes a plan and a night's work as tables for a terminal: `curves`, `division` and `tonight`.
part report/curves, report/division, report/tonight, report/rounding, report/specs

import big { Integer }
import printf
import unicode
import ./curve { Point, morning_count, turned_away }
import ./plan { Plan, disappointed }
import ./station { Rider, Station }
import ./work { Work }
