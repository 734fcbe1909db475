stet 56 sha384:658c0ceddce032c2ec93ad0d6c2df790ca35b82e3f3ce2910de0543e517042ed50e513aa28f6096ac7d51be6bb79e9c1

// The sites that the page may load from or send to. It checks each address against this as it runs (stet doc NEEDS, Pages).
limits site
  may connect to self

  // The estimates have only the Desk that they're given. They can't run a race of their own,
  // or reach the page's.
  only site/src/rehearsal, site/src/saving, site/src/rules/review, site/src/views/ may use site/src/rules/race.stet
  only site/src/rules/race, site/src/rules/review, site/src/views/ may use site/src/rules/field.stet
  only site/src/rules/field, site/src/rules/review, site/src/views/ may use site/src/rules/runner.stet, site/src/rules/water_table.stet
  only site/src/views/ may use site/src/rules/review.stet
  only site/src/app, site/src/views/ may use site/src/rehearsal.stet, site/src/views/
  only site/src/rehearsal may use site/src/saving.stet

ui site/
