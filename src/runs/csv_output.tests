// What --csv prints.
import server/scenarios { CommandResult }
import ../main { Run, no_measuring_error }
import ../samples { buyers_rows, logs_file, logs_header, oak_file, prices_file, sellers_rows }

// The CSV writer quotes every cell of a row that has a minus sign, which a reader doesn't notice.
fn csv_without_quotes(run: Run) -> Text {
  printed = Run { ..run, options: "{run.options} --csv" }.result()
  expect printed.exit_code == 0 and printed.stderr == ""
  printed.stdout.replace("\"", "")
}

test "--csv has a row for each log" with scenarios {
  logs = logs_file("L1,428,317,365,,\ntwig,100,30,40,,\n")
  lines: List<Text> = [
    "\u{feff}id,seller_class_mm,seller_length_cm,seller_m3,seller_kr_per_m3,seller_kr,"
      + "buyer_class_mm,buyer_length_cm,buyer_m3,buyer_kr_per_m3,buyer_kr,"
      + "bark_kr,classes_kr,length_kr,shape_kr,difference_kr,remeasure_stake_kr\n",
    "L1,300,420,0.3544,2000.00,708.80,280,400,0.2463,1000.00,246.30,"
      + "-371.00,-15.10,-15.40,-61.00,-462.50,319.10\n",
    "twig,,0,0.0000,,0.00,,0,0.0000,,0.00,0.00,0.00,0.00,0.00,0.00,\n",
  ]
  expect csv_without_quotes(Run { logs, prices: prices_file }) == lines.join("")
}

test "--csv has a row for each log of either list, with the buyer's separator" with scenarios {
  run = Run {
    logs: logs_file(buyers_rows),
    seller_logs: logs_file(sellers_rows).replace(",", ";"),
    options: "--order shape,length,classes,bark",
  }

  lines: List<Text> = [
    "\u{feff}id,seller_class_mm,seller_length_cm,seller_m3,seller_kr_per_m3,seller_kr,"
      + "buyer_class_mm,buyer_length_cm,buyer_m3,buyer_kr_per_m3,buyer_kr,"
      + "only_seller_kr,only_buyer_kr,measured_length_kr,measured_diameter_kr,defects_kr,"
      + "shape_kr,length_kr,classes_kr,bark_kr,difference_kr,remeasure_stake_kr\n",
    "L1,310,430,0.3749,2200.00,824.78,280,400,0.2463,1400.00,344.82,"
      + "0.00,0.00,-19.14,-25.96,0.00,-104.50,-32.34,-20.90,-277.12,-479.96,277.12\n",
    "L2,250,340,0.1985,1400.00,277.90,240,340,0.1538,1400.00,215.32,"
      + "0.00,0.00,0.00,-1.96,0.00,-32.90,0.00,-27.72,0.00,-62.58,\n",
    "L3,350,460,0.5478,2200.00,1205.16,340,430,0.3904,2200.00,858.88,"
      + "0.00,0.00,0.00,0.00,-78.54,-190.30,0.00,-77.44,0.00,-346.28,\n",
    "L4,220,300,0.1318,900.00,118.62,200,280,0.0880,900.00,79.20,"
      + "0.00,0.00,0.00,0.00,0.00,-11.25,-7.20,-4.41,-16.56,-39.42,4.86\n",
    "L6,,,,,,,250,0.0000,,0.00,"
      + "0.00,74.70,0.00,0.00,0.00,-9.36,-4.86,-3.24,-57.24,0.00,57.24\n",
    "L5,390,390,0.5475,2200.00,1204.50,,,,,,"
      + "-1204.50,0.00,0.00,0.00,0.00,0.00,0.00,0.00,0.00,-1204.50,\n",
  ]
  expect csv_without_quotes(run) == lines.join("")
}

test "--order chooses the order of the causes' columns" with scenarios {
  run = Run { logs: oak_file, prices: prices_file, options: "--order shape,length,classes,bark" }
  working = csv_without_quotes(run)
  expect working.contains(",shape_kr,length_kr,classes_kr,bark_kr,")
  expect working.contains(",-95.00,-29.40,-19.00,-319.10,")
}

test "--csv answers semicolons with decimal commas, and no id runs as a formula" with scenarios {
  logs = logs_header.replace(",", ";") + "=Å.1;428;317;365;;\n"
  expect csv_without_quotes(Run { logs, prices: prices_file, errors: no_measuring_error })
      .lines()[1]
    == "'=Å.1;300;420;0,3544;2000,00;708,80;280;400;0,2463;1000,00;246,30;"
      + "-371,00;-15,10;-15,40;-61,00;-462,50;"
}

test "--csv marks an id that a spreadsheet would change as a number or a date" with scenarios {
  id = each("007", "3-4", "E1", "MAR12", "maj-12")
  logs = logs_file("{id},428,317,365,,\n")
  expect csv_without_quotes(Run { logs }).lines()[1].starts_with("'{id},")
}

test "--csv keeps its öre with --whole-kronor" with scenarios {
  logs = logs_file("L1,378,426,471,,\nL2,274,414,444,,\nL3,343,373,414,,")
  lines: List<Text> = [
    "\u{feff}id,seller_class_mm,seller_length_cm,seller_m3,seller_kr_per_m3,seller_kr,"
      + "buyer_class_mm,buyer_length_cm,buyer_m3,buyer_kr_per_m3,buyer_kr,"
      + "bark_kr,classes_kr,length_kr,shape_kr,difference_kr,remeasure_stake_kr\n",
    "L1,400,370,0.5352,3100.00,1659.12,400,340,0.4273,3100.00,1324.63,"
      + "-26.35,-18.60,-130.82,-158.72,-334.49,38.13\n",
    "L2,390,260,0.3448,2200.00,758.56,380,250,0.2835,2200.00,623.70,"
      + "-11.88,-26.84,-27.72,-68.42,-134.86,29.26\n",
    "L3,350,330,0.3674,2200.00,808.28,340,310,0.2815,2200.00,619.30,"
      + "-13.42,-31.02,-46.20,-98.34,-188.98,\n",
  ]
  expect csv_without_quotes(Run { logs, options: "--whole-kronor" }) == lines.join("")
  expect Run { logs, options: "--whole-kronor --csv" }.result()
    == Run { logs, options: "--csv" }.result()
}

test "--csv answers a Swedish spreadsheet's file with quoted cells" with scenarios {
  logs = "\u{feff}id;length_cm;top_mm;butt_mm;defect_cm;defect_mm\r\n"
    + "007;428;317;365;;\r\nÅ2;282;192;221;;\r\n"
  lines: List<Text> = [
    "\u{feff}id;seller_class_mm;seller_length_cm;seller_m3;seller_kr_per_m3;seller_kr;"
      + "buyer_class_mm;buyer_length_cm;buyer_m3;buyer_kr_per_m3;buyer_kr;"
      + "bark_kr;classes_kr;length_kr;shape_kr;difference_kr;remeasure_stake_kr",
    `"'007";"300";"420";"0,3544";"2200,00";"779,68";"280";"400";"0,2463";"1400,00";"344,82";`
      + `"-306,76";"-21,14";"-21,56";"-85,40";"-434,86";"277,12"`,
    `"Å2";"180";"270";"0,0830";"900,00";"74,70";"";"250";"0,0000";"";"0,00";`
      + `"-74,70";"0,00";"0,00";"0,00";"-74,70";"57,24"`,
  ]
  expect Run { logs, options: "--csv" }.result()
    == CommandResult { stdout: lines.join("\n") + "\n" }
}
