// Checks the results of grouping, sorting and merging huge sets of records, without doing the job
// a second time.
//
// Make a Plan, and a watcher for each stage. Show the watcher each batch of records that enters or
// leaves, and ask for its report at the end. Give each thread a new watcher of its own, and combine
// them with `absorb`. If the workers are separate processes, have each write a `receipt`, and give
// those to a Collector, which can also say which workers to run again.

pub module

// Every sum and product has to be proved to fit, so that no value or total can overflow one.
must only panic explicitly

import ./core/collector
import ./core/configuration
import ./core/grouping
import ./core/ledger
import ./core/merge
import ./core/plan
import ./core/receipt
import ./core/records
import ./core/refusal
import ./core/report
import ./core/sort
import ./core/workers

pub type Plan = plan.Plan
pub type PlanError = plan.PlanError
pub type Configuration = configuration.Configuration

pub type Record = records.Record
pub type Total = records.Total

pub type Grouping = grouping.Grouping
pub type Sort = sort.Sort
pub type Merge = merge.Merge
pub type Mismatch = ledger.Mismatch

pub type Collector = collector.Collector
pub type Kind = receipt.Kind
pub type Refusal = refusal.Refusal
pub type WorkerError = workers.WorkerError

pub type Report = report.Report
pub type Fault = report.Fault
