
463178236 9796 25 2 4427
