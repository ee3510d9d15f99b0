test "a job that was waiting from before there were integrations is for the first" {
  expect json.decode<Task>(`{"run_id":7}`) == Task { run_id: 7, integration: 1 }
}
