========================================================================
Service at Old Town
========================================================================

Red northbound
  Sat 9 Jan 2027 06:00 until Sat 9 Jan 2027 12:00
    Trains do NOT stop here.
    To get here from Harbor: ride Red northbound to Market, then take
      Red southbound.
    For all stations from Market to Airport: ride Red southbound to
      Harbor, then take Red northbound.
    Or for Market: walk 9 min.
  Sat 9 Jan 2027 12:00 until Sat 9 Jan 2027 18:00
    Trains do NOT stop here.
    To get here from Harbor: ride Red northbound to Market, then take
      Red southbound.
    For Market, University, Zoo: ride Red southbound to Harbor, then
      take Red northbound.
    For Museum, Library: ride Red southbound to Harbor, ride Red
      northbound to University, then take Red southbound.
    For Airport: doubling back will NOT work.
    Or for Market: walk 9 min.
    Or for Museum: walk 9 min to Market, ride Red northbound to Canal
      Street, then take Green eastbound.
    Or for Library: walk 9 min to Market, ride Red northbound to
      University, then walk 4 min.
  Sat 9 Jan 2027 18:00 until Sun 10 Jan 2027 06:00
    Trains stop here. Then: Market, Canal Street, University, Zoo,
      Airport.
    For Museum, Library: ride Red northbound to University, then take
      Red southbound.
    Or for Museum: ride Red northbound to Canal Street, then take
      Green eastbound.
    Or for Library: ride Red northbound to University, then walk 4
      min.
  At other times: trains stop here and go on as usual.

Red southbound
  No changes: trains stop here and go on as usual.

Finish your journey before the period ends.

