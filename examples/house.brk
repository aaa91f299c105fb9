// The house list
break auf|l at start
break f|lich

join pf|licht  // one stem
break zwölf|fach
