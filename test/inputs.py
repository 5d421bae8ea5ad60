# Builds inputs for the scripts beside it.
LIMIT = 67_108_864
BGN = b"BGN*00*R*20240115~"


def interchange(groups, control=1):
    header = b"ISA*00*          *00*          *ZZ*SHOP           *ZZ*DEPOT          "
    header += b"*240115*1200*U*00401*%09d*0*P*>~" % control
    return header + b"".join(groups) + b"IEA*%d*%09d~" % (len(groups), control)


def group(sets, control=1):
    return b"GS*AN*****%d**004010~%sGE*%d*%d~" % (control, b"".join(sets), len(sets), control)


def notice(body, control=1):
    return b"ST*180*%04d~%sSE*%d*%04d~" % (control, body, body.count(b"~") + 2, control)


def with_sets(bodies, control=1):
    """Returns an interchange with one group, and a set for each body."""
    return interchange([group([notice(body, n) for n, body in enumerate(bodies, 1)])], control)
