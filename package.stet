stet 56 sha384:658c0ceddce032c2ec93ad0d6c2df790ca35b82e3f3ce2910de0543e517042ed50e513aa28f6096ac7d51be6bb79e9c1

// The sites that the page may load from or send to. It checks each address against this as it runs (stet doc NEEDS, Pages).
limits site
  may connect to self

  // These know nothing of a saved arrangement, so a view has to get its figures from the job.
  only site/src/rules/ may use site/src/rules/estimate.outcome_for
  only site/src/rules/ may use site/src/rules/estimate.outcome_on
  only site/src/rules/, site/src/job may use site/src/rules/effect.balanced_output_of

ui site/
