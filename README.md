# ripple

Finds every page that a change to a template affects. SPEC.md describes it.
